import server/scenarios { anonymous, served_routes }
import ./helpers { editor, site, with_server }

with scenarios

fn is_for_site(path: Str) -> Bool {
  ["/views", "/meter", "/sign-ins"].has(path) or path.starts_with("/accounts/")
}

test "each route refuses strangers, and all tokens but those of its own kind" {
  with_server(() => {
    forger = anonymous().with_header("authorization", "Bearer [REDACTED]")
    for (method, path) in served_routes() {
      if path == "/healthz" { continue }
      (right, wrong) = if is_for_site(path) { (site(), editor()) } else { (editor(), site()) }
      for client in [anonymous(), copy forger, wrong] {
        expect client.call(method, path, "").status() == 401
      }

      expect right.call(method, path, "").status() != 401
    }
  })
}
