// How a run of keys in a field changes its text, so that the words which replace a link's are
// linked.
import ./prose { Prose }
import ./stretch { Stretch }

// A field's text and caret, as the last key left them.
pub type Typing { pub readonly prose: Prose, pub readonly caret: Size, new_words: NewWords? = none }

// What's been typed over a selection, in the latest text that had any of it. That outlasts the
// words, so that their link can come back with the next ones.
data NewWords { prose: Prose, typed: Stretch }

// What a key does to a field. An input method first selects the word that it's composing.
pub data Input { selection: Stretch, text: Text, caret: Size, is_composing: Bool = false }

// `prose` is the text before the key, which something else may have changed since the latest one.
pub fn after(latest: Typing?, prose: Prose, input: Input) -> Typing {
  if input.is_enter() {
    return Typing { prose: with_line_end(prose, input), caret: input.caret }
  }

  if latest?.words_continued(prose, input) is some(words) { return words.after(input) }

  typed = input.selection.typed_over(input.growth_of(prose), input.caret)
  var changed = copy prose
  changed.retype(input.text, typed)
  is_typed_over = not (input.selection.is_empty() or typed.is_empty() or input.backspaces_in(prose))
  new_words: NewWords? = if is_typed_over { NewWords { prose: changed, typed } } else { none }
  Typing { prose: changed, caret: input.caret, new_words }
}

// The typing goes on only if the text and the caret are as it left them.
fn Typing.words_continued(self, prose: Prose, input: Input) -> NewWords? {
  words = try @new_words
  selection = input.selection
  is_caret = selection.is_empty() or (input.is_composing and selection.from >= words.typed.from)
  if @prose == prose and is_caret and selection.to == @caret { words } else { none }
}

// Each key counts as typing the ones before it again. So all the words that replace a link's are
// linked, as they would be if they were pasted.
fn NewWords.after(self, input: Input) -> Typing {
  (growth, caret) = (input.growth_of(@prose), input.caret)
  typed = @typed.typed_over(growth, caret)
  var changed = copy @prose
  changed.retype(input.text, typed)

  are_all_taken_back = caret == @typed.from and caret == @typed.to + growth
  is_delete_key = caret == @typed.to and growth < 0
  new_words: NewWords? = if are_all_taken_back {
    self
  } else if is_delete_key {
    NewWords { prose: changed, typed: @typed }
  } else if typed.is_empty() {
    none
  } else {
    NewWords { prose: changed, typed }
  }

  Typing { prose: changed, caret, new_words }
}

// A line end isn't typed over anything, so the selection is deleted first.
fn with_line_end(take prose: Prose, input: Input) -> Prose {
  (characters, at) = (input.text.char_list(), input.selection.from)
  shortened = Text.from_chars(characters[..at] + characters[at + 1..])
  prose.retype(shortened, Stretch { from: at, to: at })
  prose.retype(input.text, Stretch { from: at, to: at + 1 })
  prose
}

fn Input.growth_of(self, prose: Prose) -> Int { @text.char_count() - prose.text.char_count() }

// A phone's keyboard may not say which key it was.
fn Input.is_enter(self) -> Bool {
  @caret == @selection.from + 1 and @text.first_chars(@caret).ends_with("\n")
}

// An input method can also select a word that's already there, to take off its last letter.
fn Input.backspaces_in(self, prose: Prose) -> Bool {
  @is_composing and @growth_of(prose) == -1 and prose.text.starts_with(@text.first_chars(@caret))
}
