// A page waits for the files that it leads to, even by way of others.
import io
import server/scenarios { CommandResult, main_host, remove_file, run_command, write_file }
import ../machine { lines_of, make_unreadable, publish_command, write_build }
import ../main { with_site }
import ../model { loading }
import ./fixtures { forget_refs }

// How a file got into the site, and how it refers to the next one in a chain.
type Origin =
  | by_hand
  | found
  | declared
  | edited
  | edited_leftover
  | declared_and_shared  // The chain's builder submits it too, and declares nothing for it.

data Link { origin: Origin, is_page: Bool }

type Chain = List<Link> where it.size <= 4

// Puts a file in the site that refers to `next`, which has to be there if it's to be declared.
fn add_link(path: Str, next: Str, origin: Origin) {
  loads = "1 {loading(next)}"
  if origin is :by_hand { return write_file("site/{path}", loads) }
  contents = match origin {
    :found => loads
    :declared | :declared_and_shared => "1 {next}"
    else => "1"
  }

  write_build("builds/{path}", [(path, contents)])
  command = publish_command(path, "builds/{path}")
  expect run_command("{command} --allow-missing").exit_code == 0
  if origin is :edited | :edited_leftover { write_file("site/{path}", loads) }
  if origin is :edited_leftover { _ = lines_of("withdraw site {path}") }
  if origin is :declared_and_shared { write_file("p/{path}", contents) }
}

test "a page waits for what it loads by way of others' files, whoever wrote them" with scenarios {
  with_site([("s/b.css", "@import 'c.css'"), ("s/c.css", "url(z.png) url(gone.css)")], () => {
    match each("by hand", "older version", "this version") {
      "by hand" => main_host().run_function(() => {
        for name in ["b.css", "c.css"] { io.copy_file("s/{name}", "site/{name}") }
      })
      writer => {
        expect run_command("publish site styles s --allow-missing").exit_code == 0
        if writer == "older version" { forget_refs() }
      }
    }

    is_declared = each(false, true)
    write_file("p/a.html", if is_declared { "" } else { "<link rel=stylesheet href=b.css>" })
    write_file("refs", if is_declared { `{"a.html": ["b.css"]}` } else { `{}` })
    write_file("p/z.png", "z")
    expect lines_of("publish site pages p --refs refs") == ["add z.png", "add a.html"]
  })
}

test "a page waits for what it loads by way of a published page that was edited by hand"
    with scenarios {
  with_site([("site/app.js", "fetch('data.json')\n"), ("a/app.js", "fetch('data.json')\n")], () => {
    write_file("a/data.json", "[]\n")
    write_file("a/frame.html", "<p>Soon\n")
    write_file("a.refs", `{"app.js": ["data.json"]}`)
    expect lines_of(publish_command("a", "a")) == ["add data.json", "add frame.html"]

    write_file("site/frame.html", "<img src=z.png>\n")
    write_file("b/z.png", "z\n")
    write_file("b/index.html", "<iframe src=frame.html></iframe>\n")
    write_file("b.refs", `{"index.html": ["frame.html"]}`)
    expect lines_of(publish_command("b", "b")) == ["add z.png", "add index.html"]

    expect lines_of("withdraw site a").is_empty()
    expect lines_of("owners site data.json")
      == ["data.json: left by a", "  used by app.js, added by hand"]
  })
}

test "a page waits for all that it leads to, by any chain of files" (
  chain: Chain,
  is_declared: Bool,
  is_target_a_page: Bool,
  has_picture: Bool,
) with scenarios {
  set_time_limit(120s)
  with_site([("s/other.html", "1")], () => {
    _ = lines_of("publish site other s")
    target = if is_target_a_page { "z.html" } else { "z.png" }
    var next = "{target}"
    for at, link in chain {
      path = if link.is_page { "{at}.html" } else { "{at}.css" }
      is_too_soon = at == 0 and link.origin is :declared | :declared_and_shared
      add_link(path, next, if is_too_soon { :edited } else { link.origin })
      next = path
    }

    ref = if is_declared { next } else { loading(next) }
    write_build("p", [
      ("a.html", if has_picture { "1 {ref} b.png" } else { "1 {ref}" }),
      (target, if is_target_a_page { "1 other.html" } else { "1" }),
    ])
    if has_picture { write_file("p/b.png", "1") }
    steps = lines_of(publish_command("pages", "p"))
    expect steps.has("add {target}") and steps.last() == "add a.html"
  })
}

test "a page waits for what an edited page loads, though a deleted file seems to lead there"
    with scenarios {
  with_site([], () => {
    write_build("a", [("frame.html", "1 gone"), ("gone", "1 z.png"), ("z.png", "1")])
    _ = lines_of(publish_command("a", "a"))
    for path in ["gone", "z.png"] { remove_file("site/{path}") }
    write_file("site/frame.html", "<img src=z.png>")
    write_build("b", [("index.html", "1 frame.html"), ("z.png", "1")])
    expect lines_of(publish_command("b", "b")) == ["add z.png", "add index.html"]
  })
}

test "a declared page is read only if an edit to it could change the order" with scenarios {
  with_site([("site/unreadable.html", "")], () => {
    write_build("a", [("home.html", "1 far.html"), ("far.html", "1")])
    _ = lines_of(publish_command("a", "a"))
    for page in ["far.html", "unreadable.html"] { make_unreadable(page) }

    write_build("b", [("news.html", "1 home.html")])
    expect lines_of(publish_command("b", "b")) == ["add news.html"]
    write_build("b", [("news.html", "2 home.html z.png"), ("z.png", "1")])
    expect lines_of(publish_command("b", "b")) == ["add z.png", "replace news.html"]

    write_build("b", [("news.html", "3 home.html"), ("z.png", "2")])
    expect run_command(publish_command("b", "b")) == CommandResult {
      stdout: "replace news.html\nreplace z.png\n",
      stderr: "sitepub: warning: can't read site/far.html: access is denied\n",
    }
  })
}
