// Finds a story or a question among the book's.
//
// A book that an earlier version saved may have the same words twice, in two styles. The keys that
// are defined here only choose between such doubles: each tells apart some texts that today's rule
// takes for the same words.
part of wording

pub type Kind = story | question

// How much two texts may have in common short of a strict key, from the most to the least.
type Likeness = same_spacing | same_quotes | same_words

// Finds the item that has the same words as the text. Of several, it's the first of the most alike.
pub inline fn find<T>(items: [T], text_of: fn(T) -> Str, kind: Kind, text: Str) -> Size? {
  if find_strictly(items, text_of, text) is some(exact) { return exact }

  // This only saves time. Stories are many, and one pass shows that a new one is like none of them.
  from = if kind is :story { try find_alike(items, text_of, :same_words, kind, text) } else { 0 }
  for likeness in Likeness.all {
    if find_alike(items[from..], text_of, likeness, kind, text) is some(at) { return from + at }
  }

  none
}

// Finds the item that has the same strict key as the text. No book has two.
pub inline fn find_strictly<T>(items: [T], text_of: fn(T) -> Str, text: Str) -> Size? {
  wanted = strict_key(text)
  items.find_where(item => strict_key(text_of(item)) == wanted)
}

inline fn find_alike<T>(
  items: [T],
  text_of: fn(T) -> Str,
  likeness: Likeness,
  kind: Kind,
  text: Str,
) -> Size? {
  wanted = key_for(likeness, kind, text)
  items.find_where(item => key_for(likeness, kind, text_of(item)) == wanted)
}

fn key_for(likeness: Likeness, kind: Kind, text: Str) -> Text {
  match (likeness, kind) {
    (:same_spacing, _) => spacing_key(text)
    (:same_quotes, :story) => quotes_key(text)
    (:same_quotes, :question) => question_quotes_key(text)
    (:same_words, :story) => key(text)
    (:same_words, :question) => question_key(text)
  }
}

// Keeps the spaces before stops, as well as all that `quotes_key` keeps.
fn spacing_key(text: Str) -> Text { with_plain_marks(strict_key(text)) }

// Keeps the kind of each quote, and the spaces beside it.
fn quotes_key(text: Str) -> Text { without_space_before_stops(spacing_key(text)) }

// The same for a question, whose "(yes/no)" doesn't count.
pub fn question_quotes_key(text: Str) -> Text { quotes_key(without_yes_no(quotes_key(text))) }
