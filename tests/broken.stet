// What a script in test/ fails with.

pub data Broken { rule: Text }

pub Broken is Shown {
  fn text(self) -> Text { "broken: {@rule}" }
}
