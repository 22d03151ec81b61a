import ./clock { Minute, Span }
import ./meeting { Item, Words }

pub fn minute(typed: Str) -> Minute { clock.parse(typed) else panic("that isn't a time") }

pub fn span(from: Str, to: Str) -> Span { Span { from: minute(from), to: minute(to) } }

pub fn item(title: Str, from: Str, to: Str, words: Words = 100) -> Item {
  Item { title, span: span(from, to), words }
}
