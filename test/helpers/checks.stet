// How the scripts report a wrong result.

pub data Wrong { what: Text }

Wrong is Shown {
  fn text(self) -> Text { "wrong: {@what}" }
}

pub fn check(is_right: Bool, what: Str) {
  if not is_right { fail Wrong { what } }
}
