// The people at the shaft tell guides and parties apart by reading their printed names, so that's
// how names are compared.
import unicode

pub type Name = Text where not as_read(it).is_empty(), "can't be blank"

// A name is compared as the tables print it. They leave out the marks U+200E, U+200F and U+061C,
// which are unsafe to print, and so would otherwise count as gaps.
fn as_printed(name: Str) -> Text { unicode.format_table([[name]], []) }

// The tables print a control character as U+FFFD, so one can't be told from another.
fn is_gap(c: Char) -> Bool { c.is_space() or c.is_unsafe_to_print() or c == '\u{fffd}' }

// Folds case letter for letter, so ß isn't ss. Turkish pairs I with ı and İ with i, and other
// alphabets pair I with i, so those four are one letter.
fn without_case(name: Str) -> Text {
  folded = unicode.fold_simple(unicode.nfd(name))
  folded.replace("ı", "i").replace("i\u{307}", "i")
}

// Returns the name without its case, or what a reader can't see: invisible characters, space around
// it, the kind and width of each gap between its words, and how its accents were typed.
pub fn as_read(name: Str) -> Text {
  claim never panics
  claim terminates

  var visible = ""
  for c in as_printed(name).chars {
    if is_gap(c) {
      visible.push(' ')
    } else if not unicode.is_default_ignorable(c) {
      visible.push_char(c)
    }
  }

  unicode.nfc(without_case(visible.words().list().join(" ")))
}
