import keys
import server/scenarios { anonymous }
import ./scenes { hire, owner, with_server }

with scenarios, Keys, keys.KeyChecks = scenes.test_keys()

const everyone: Str = "buyer cook cashier"

// Each route, with the roles that may call it besides the owner.
const routes: [(Str, Str, Str)] = [
  ("GET POST", "/accounts", ""),
  ("POST DELETE", "/accounts/99/token", ""),
  ("GET", "/sections", everyone),
  ("POST", "/sections", ""),
  ("PUT", "/sections/9", ""),
  ("GET", "/dishes", everyone),
  ("POST", "/dishes", ""),
  ("PUT", "/dishes/9", ""),
  ("GET", "/dishes/9/prices", everyone),
  ("PUT DELETE", "/dishes/9/prices/2027-01-01", ""),
  ("GET", "/platters", everyone),
  ("POST", "/platters", ""),
  ("GET", "/ingredients", everyone),
  ("POST", "/ingredients", "buyer cook"),
  ("PUT", "/ingredients/9", "buyer cook"),
  ("GET POST", "/purchases", "buyer"),
  ("DELETE", "/purchases/9", "buyer"),
  ("GET POST", "/yields", "cook"),
  ("DELETE", "/yields/9", "cook"),
  ("GET", "/dishes/9/recipes", "cook"),
  ("PUT DELETE", "/dishes/9/recipes/2027-01-01", "cook"),
  ("GET", "/absences", everyone),
  ("POST", "/absences", "cook"),
  ("PUT DELETE", "/absences/9", "cook"),
  ("GET POST", "/checks", "cashier"),
  ("GET", "/checks/9", "cashier"),
  ("DELETE", "/checks/9", ""),
  ("GET", "/dishes/9/cost", ""),
  ("GET", "/report", ""),
]

// A caller is checked before the body is read, so an empty one is enough to tell who gets in.
test "each route lets in its own roles and no others" {
  with_server(() => {
    staff = everyone.words().map(role => (role, hire(role)))
    for (methods, path, allowed) in routes {
      for method in methods.words() {
        expect anonymous().call(method, path, "").status() == 401
        for_owner = owner().call(method, path, "").status()
        expect for_owner is 200 | 400 | 404
        for (role, client) in staff {
          expected = if allowed.words().has(role) { for_owner } else { 403 }
          expect (role, method, path, client.call(method, path, "").status())
            == (role, method, path, expected)
        }
      }
    }
  })
}
