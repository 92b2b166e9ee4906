// How a run of keys in a field changes its text, so that the words which replace a link's are
// linked.
import ./prose { Prose }
import ./stretch { Stretch }

// What's been typed since the caret was last moved, and the text as that left it.
pub type Typing { pub readonly prose: Prose, typed: Stretch }

pub fn Typing.new(prose: Prose, selection: Stretch) -> Typing { Typing { prose, typed: selection } }

// The latest typing goes on only if the text and the caret are as it left them.
pub fn resume(latest: Typing?, prose: Prose, selection: Stretch) -> Typing {
  if latest is some(it)
      and it.prose == prose
      and selection.is_empty()
      and selection.to == it.typed.to {
    return it
  }

  Typing(prose, selection)
}

// Takes the field's new text. Each key counts as typing the ones before it again. So all the words
// that replace a link's are linked, as they would be if they were pasted.
pub fn Typing.take_input(edit self, text: Str, caret: Size) {
  @typed = @typed.typed_over(text.char_count() - @prose.text.char_count(), caret)
  @prose.retype(text, @typed)
}
