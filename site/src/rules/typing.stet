// How typing, cutting and pasting in a field change the bold and the links of its text.
//
// Keys that are typed over a selection make a run. Each counts as typing the ones before it again,
// so all the words that replace a link's are linked, as they would be if they were pasted at once.
// These end a run, and nothing else does:
// - moving the caret or selecting words (`Typing.notice` and `RunOfKeys.goes_on_with`);
// - any other change to the text, as by Bold or Undo (`RunOfKeys.goes_on_with`);
// - Enter (`after_key`);
// - deleting other words when none of the new ones is left (`NewWords.after`);
// - a paste that brings bold or links (`Typing.retype`).
import ./prose { Prose }
import ./stretch { Stretch }

// What a field remembers from one event to the next. `replaced` and `paste_start` are about the
// input that's coming, since the selection has gone by the time that it arrives.
pub type Typing { run: RunOfKeys? = none, replaced: Stretch? = none, paste_start: Size? = none }

pub fn Typing.new() -> Typing { Typing {} }

// The text and the caret are as the run's latest key left them.
data RunOfKeys { words: NewWords, prose: Prose, caret: Size }

// What's been typed over a selection, in the latest text that had any of it. That outlasts the
// words, so that their link can come back with the next ones.
data NewWords { prose: Prose, typed: Stretch }

// Something that may have moved the caret.
pub type Move = pointer | key(Text) | caret_at(Size)

// What a field holds after a key, a cut or a paste.
pub data Input { text: Text, caret: Size, is_cut: Bool = false, is_composing: Bool = false }

// `is_copied_words` says that the input was a paste of the words that were last copied.
pub data Retyped { prose: Prose, is_copied_words: Bool }

// The browser tells of a change of selection late, so it can miss a move that's soon undone. That's
// why the pointer and the keys that move the caret end a run by themselves.
pub fn Typing.notice(edit self, move: Move) {
  has_moved = match move {
    :pointer => true
    :key(name) => name is "Home" | "End" | "PageUp" | "PageDown" or name.starts_with("Arrow")
    :caret_at(caret) => @run?.caret != caret
  }

  if has_moved { @run = none }
}

// An input method first selects the word that it's composing.
pub fn Typing.before_input(edit self, selection: Stretch) { @replaced = selection }

pub fn Typing.before_paste(edit self, selection: Stretch, text: Str) {
  @replaced = selection
  if not text.is_empty() { @paste_start = selection.from }
}

// `prose` is the text before the input, and `copied` has the words that were last cut or copied.
pub fn Typing.retype(edit self, take prose: Prose, input: Input, copied: Prose?) -> Retyped {
  replaced = @replaced.take() else Stretch { from: input.caret, to: input.caret }
  if input.is_cut { prose.even_out_links() }
  (typed, new_words) = after_key(@run, prose, replaced, input)
  @run = new_words.map(words => RunOfKeys { words, prose: typed, caret: input.caret })

  // The clipboard has only letters, so those are all that a paste can be recognized by.
  if @paste_start.take() is some(start)
      and copied is some(words)
      and typed.words_in(Stretch { from: start, to: input.caret }) == words.text {
    var marked = copy typed
    marked.mark_pasted(start, words)

    // If the next key counted as typing these words again, they'd lose what they brought.
    if words != Prose(words.text) { @run = none }
    return Retyped { prose: marked, is_copied_words: true }
  }

  Retyped { prose: typed, is_copied_words: false }
}

// The new text, and the words that the next key would add to, if there's a run.
fn after_key(run: RunOfKeys?, prose: Prose, replaced: Stretch, input: Input) -> (Prose, NewWords?) {
  if input.is_enter(replaced) {
    return (with_line_end(prose, replaced.from, input.text), none)
  }

  if run is some(it) and it.goes_on_with(prose, replaced, input) { return it.words.after(input) }

  typed = replaced.typed_over(input.growth_of(prose), input.caret)
  var changed = copy prose
  changed.retype(input.text, typed)
  is_typed_over = not (replaced.is_empty() or typed.is_empty() or input.backspaces_in(prose))
  new_words: NewWords? = if is_typed_over { NewWords { prose: changed, typed } } else { none }
  (changed, new_words)
}

// A run goes on only if the text and the caret are as it left them.
fn RunOfKeys.goes_on_with(self, prose: Prose, replaced: Stretch, input: Input) -> Bool {
  is_caret = replaced.is_empty() or (input.is_composing and replaced.from >= @words.typed.from)
  @prose == prose and is_caret and replaced.to == @caret
}

fn NewWords.after(self, input: Input) -> (Prose, NewWords?) {
  (growth, caret) = (input.growth_of(@prose), input.caret)
  typed = @typed.typed_over(growth, caret)
  var changed = copy @prose
  changed.retype(input.text, typed)

  are_all_taken_back = caret == @typed.from and caret == @typed.to + growth
  is_delete_key = caret == @typed.to and growth < 0
  new_words: NewWords? = if are_all_taken_back {
    // Their link may have gone with them, so the next key starts from the text that still had it.
    self
  } else if is_delete_key {
    // It took what came after the new words, which are still where they were.
    NewWords { prose: changed, typed: @typed }
  } else if typed.is_empty() {
    // More than the new words was deleted, which isn't just correcting a slip.
    none
  } else {
    // The key added to the new words, or took back only some of them.
    NewWords { prose: changed, typed }
  }

  (changed, new_words)
}

// A line end isn't typed over anything, so the selection is deleted first.
fn with_line_end(take prose: Prose, at: Size, text: Str) -> Prose {
  characters = text.char_list()
  shortened = Text.from_chars(characters[..at] + characters[at + 1..])
  prose.retype(shortened, Stretch { from: at, to: at })
  prose.retype(text, Stretch { from: at, to: at + 1 })
  prose
}

fn Input.growth_of(self, prose: Prose) -> Int { @text.char_count() - prose.text.char_count() }

// A phone's keyboard may not say which key it was.
fn Input.is_enter(self, replaced: Stretch) -> Bool {
  @caret == replaced.from + 1 and @text.first_chars(@caret).ends_with("\n")
}

// An input method can also select a word that's already there, to take off its last letter.
fn Input.backspaces_in(self, prose: Prose) -> Bool {
  @is_composing and @growth_of(prose) == -1 and prose.text.starts_with(@text.first_chars(@caret))
}
