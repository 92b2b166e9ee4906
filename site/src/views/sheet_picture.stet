// A picture in the wide and narrow previews.
import icons { Icon }
import ../rules/outline { ShownPicture }
import ./cut_mark { CutMark }

pub view SheetPicture(it: ShownPicture, ...span) {
  <span class="picture" ...>
    if it.fate is :cut(_) { <CutMark is_on_top/> }
    <span class="face" class.lost={it.fate is not :kept}>
      <span class="box"><Icon name={icons.image}/>{it.description}</span>
    </span>
  </span>
}
