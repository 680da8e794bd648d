// The clients that the scenes in main.tests use.
import server/scenarios { TestClient, as_user }

pub const tokens = ["EDITOR_TOKENS=eve:[REDACTED]"]

pub fn editor() -> TestClient {
  as_user("eve").with_header("authorization", "Bearer [REDACTED]")
}
