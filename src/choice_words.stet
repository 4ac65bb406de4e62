// What a choice's words suggest that it covers.
import ./form { Choice }
import ./names { words_of }

// The words of a choice's code and of its labels, worked out once since a list of villages is long.
pub type Terms { phrases: List<List<Text>> }

pub fn Terms.new(choice: Choice) -> Terms {
  var phrases = choice.labels().map(label => words_of(label))
  if choice.code.to_int() is none { phrases.push(words_of(choice.code)) }
  Terms { phrases: phrases.filter(words => not words.is_empty()) }
}

// "Stone with mud" is narrower than "Stone", and so is stone_mud than stone.
pub fn Terms.is_narrower_than(self, general: Terms) -> Bool {
  @phrases.any(long => {
    general.phrases.any(short => short.size < long.size and short.all(word => long.has(word)))
  })
}

const catch_all_words: List<Text> = ["other", "others", "अन्य"]

pub fn is_catch_all(choice: Choice) -> Bool {
  // The claims about splits call this, so it has to return.
  claim never panics
  claim terminates

  (choice.labels() + [choice.code]).any(text => {
    words_of(text).first() is some(word) and catch_all_words.has(word)
  })
}
