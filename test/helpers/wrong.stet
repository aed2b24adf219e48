// What a script fails with when the package gives a wrong answer.

pub data Wrong { what: Text }

pub Wrong is Shown {
  fn text(self) -> Text { "wrong answer for {@what}" }
}
