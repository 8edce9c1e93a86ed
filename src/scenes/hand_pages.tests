// Every page in the site protects what it loads, whoever wrote it.
import file_details
import server/scenarios { main_host, remove_file, write_file }
import ../machine { expect_failure, lines_of, make_unreadable }
import ./fixtures { forget_refs, searches, stylesheet_link, with_styles }

const styles_removed: List<Text> = ["remove v1.css", "remove font"]

test "a person's page protects its assets for as long as it loads them" with scenarios {
  with_styles(() => {
    write_file("site/a/b/promo.HTM", "{stylesheet_link}<img src=gone.png>")
    write_file("site/z.css", "url(font)")
    expect lines_of("withdraw site styles -n").is_empty()
    expect lines_of("withdraw site styles").is_empty()
    expect lines_of("owners site") == [
      "font: left by styles",
      "  used by v1.css, left by styles",
      "  used by z.css, added by hand",
      "v1.css: left by styles",
      "  used by a/b/promo.HTM, added by hand",
    ]

    write_file("site/a/b/promo.HTM", "<p>Over")
    expect lines_of("withdraw site blog") == ["remove v1.css"]
    remove_file("site/z.css")
    expect lines_of("withdraw site blog") == ["remove font"]
  })
}

test "an edited page keeps what it was published with, and what it loads now" with scenarios {
  with_styles(() => {
    write_file("p/index.html", "<img src=a.png>")
    write_file("p/a.png", "a")
    _ = lines_of("publish site pages p")
    write_file("site/index.html", stylesheet_link)
    expect lines_of("withdraw site styles").is_empty()
    expect lines_of("withdraw site pages").is_empty()

    write_file("site/index.html", "<p>Plain")
    expect lines_of("withdraw site pages") == styles_removed
  })
}

test "a link isn't followed to a page, and .sitepub isn't searched" with scenarios {
  with_styles(() => {
    write_file("elsewhere/a.html", stylesheet_link)
    write_file("site/.sitepub/a.html", stylesheet_link)
    write_file("site/folder.html/a.txt", stylesheet_link)
    main_host().run_function(() => {
      file_details.make_symlink("../elsewhere", "site/link")
      file_details.make_symlink(".sitepub/a.html", "site/link.html")
    })

    expect lines_of("withdraw site styles") == styles_removed
  })
}

test "a leftover isn't changed or made a folder under a person's page" with scenarios {
  with_styles(() => {
    write_file("site/promo.html", stylesheet_link)
    write_file("folder/v1.css/a", "a")
    expect_failure(
      "publish site styles folder",
      1,
      "v1.css/a needs a folder, but v1.css is a file left by styles and still in use",
    )

    write_file("b/index.html", stylesheet_link)
    _ = lines_of("publish site blog b")
    _ = lines_of("withdraw site styles")
    write_file("b/v1.css", "url(font) other")
    expect_failure(
      "publish site blog b",
      1,
      "v1.css has different contents, left by styles and still in use",
    )

    remove_file("site/promo.html")
    expect lines_of("publish site blog b") == ["replace v1.css"]
  })
}

test "an older version's pages keep their assets, and go before them" with scenarios {
  with_styles(() => {
    write_file("p/z.html", stylesheet_link)
    _ = lines_of("publish site pages p")
    forget_refs()
    expect lines_of("withdraw site styles").is_empty()
    expect lines_of("owners site v1.css")
      == ["v1.css: left by styles", "  used by z.html, owned by pages"]

    write_file("p2/z.html", "<p>Plain")
    expect lines_of("publish site pages p2 -n") == ["replace z.html"] + styles_removed
    write_file("p2/v1.css/a", "a")
    expect_failure(
      "publish site pages p2",
      1,
      "v1.css would have to go first, but z.html still refers to it",
    )

    expect lines_of("withdraw site pages") == ["remove z.html"] + styles_removed
  })
}

test "the site isn't searched again while the same page keeps a leftover" with scenarios {
  with_styles(() => {
    if each(false, true) { forget_refs() }
    for page in ["a.html", "b.html", "unreadable.html"] {
      write_file("site/{page}", stylesheet_link)
    }

    make_unreadable("unreadable.html")
    expect searches("withdraw site styles", "")
    write_file("p/index.html", "<p>Home")
    expect not searches("publish site pages p", "add index.html\n")
    expect not searches("publish site pages p", "")

    remove_file("site/a.html")
    expect searches("publish site pages p", "")
    expect not searches("publish site pages p", "")
    write_file("site/b.html", "<p>Over")
    expect searches("publish site pages p", "remove v1.css\nremove font\n")
  })
}
