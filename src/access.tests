import keys
import server/scenarios { anonymous, fill_in_path, served_routes }
import ./scenes { hire, owner, with_server }

with scenarios, Keys, keys.KeyChecks = scenes.test_keys()

const everyone: Str = "buyer cook cashier"

// The routes that some of the staff may call. Every other that the server has is the owner's alone.
const grants: [(Str, Str, Str)] = [
  ("GET", "/sections", everyone),
  ("GET", "/dishes", everyone),
  ("GET", "/dishes/:id/prices", everyone),
  ("GET", "/platters", everyone),
  ("GET", "/ingredients", everyone),
  ("POST", "/ingredients", "buyer cook"),
  ("PUT", "/ingredients/:id", "buyer cook"),
  ("GET POST", "/purchases", "buyer"),
  ("DELETE", "/purchases/:id", "buyer"),
  ("GET POST", "/yields", "cook"),
  ("DELETE", "/yields/:id", "cook"),
  ("GET", "/dishes/:id/recipes", "cook"),
  ("PUT DELETE", "/dishes/:id/recipes/:since", "cook"),
  ("GET", "/absences", everyone),
  ("POST", "/absences", "cook"),
  ("PUT DELETE", "/absences/:id", "cook"),
  ("GET POST", "/checks", "cashier"),
  ("GET", "/checks/:number*", "cashier"),
]

fn is_granted(role: Str, method: Str, pattern: Str) -> Bool {
  grants.any(
    ((methods, granted, roles)) => granted == pattern
      and methods.words().has(method)
      and roles.words().has(role)
  )
}

// A caller is checked before the body is read, so an empty one is enough to tell who gets in.
test "each route lets in its own roles and no others" {
  with_server(() => {
    staff = everyone.words().map(role => (role, hire(role)))
    routes = served_routes()
    for (methods, pattern, _) in grants {
      for method in methods.words() { expect routes.has((method, pattern)) }
    }

    for (method, pattern) in routes {
      if pattern == "/healthz" { continue }
      path = fill_in_path(pattern.replace(":since", "2027-01-01"), ["99"])[0]
      expect (method, path, anonymous().call(method, path, "").status()) == (method, path, 401)
      for_owner = owner().call(method, path, "").status()
      expect for_owner is 200 | 400 | 404
      for (role, client) in staff {
        expected = if is_granted(role, method, pattern) { for_owner } else { 403 }
        expect (role, method, path, client.call(method, path, "").status())
          == (role, method, path, expected)
      }
    }
  })
}
