// Takes the place of findings that haven't come.
import calls { CallError }

pub view NotFetched(failure: CallError?) {
  match failure {
    none => "Fetching these findings…"
    some(error) if error.kind == :not_found => "{error.message}"
    some(_) => "These findings couldn't be fetched. The page will keep trying."
  }
}
