// The names of children and of parts.
import unicode

pub type Name = Text where is_name(it)

// Names are printed, and are typed as words in a plan.
fn is_name(text: Str) -> Bool {
  text.split(' ').all(word => not word.is_empty())
    and not text.chars.any(c => c.is_unsafe_to_print())
}

// Names with the same key belong to the same child, as "Väinö" and "VÄINÖ" do.
pub fn key(name: Str) -> Text { unicode.name_key(name) }

// Reads the spaces as a drawing does, where any run of them is one gap between words.
pub fn with_plain_spaces(typed: Str) -> Text { unicode.words(typed).join(" ") }

expect is_name("Väinö") and is_name("Aino K.")
expect not is_name(each("", " Aino", "Aino  K.", "Aino\n", "Aino\tK.", "\u{1b}[2J"))
expect key("VÄINÖ") == key("Va\u{308}ino\u{308}") and key("Väinö") != key("Vaino")
