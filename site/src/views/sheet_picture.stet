// A picture in the wide and narrow previews.
import icons { Icon }
import ../draft
import ../rules/outline { ShownPicture }
import ./cut_mark { CutMark }

pub view SheetPicture(it: ShownPicture, ...span) {
  <span class="picture" ...>
    if it.arrival is :lost_under_mark { <CutMark is_on_top/> }
    <span class="face" class.lost={it.arrival is not :whole}>
      if draft.shows_pictures {
        <Loaded it={it} key={it.source.text}/>
      } else {
        <Placeholder description={it.description}/>
      }
    </span>
  </span>
}

// A Url can't have a backslash, which a browser reads as a slash unless it's after the path.
fn url_of(address: Str) -> Url? {
  (place, _) = address.cut_in(ascii_set("?#"))
  any_url(place.replace(`\`, "/") + address[place.size..].replace(`\`, "%5C"))
}

type Progress = waiting | arrived | failed

// The box stays until the picture has arrived.
view Loaded(it: ShownPicture) {
  var progress = Progress.waiting
  live url = url_of(it.source.text)

  if @url is some(url) and @progress is not :failed {
    <img
      referrerpolicy="no-referrer"
      src={url}
      alt={it.description}
      hidden={@progress is :waiting}
      on.load={@progress = :arrived}
      on.error={@progress = :failed}
    />
  }
  if @progress is not :arrived {
    <Placeholder description={it.description} has_failed={@url is none or @progress is :failed}/>
  }
}

view Placeholder(description: Str, has_failed: Bool = false) {
  <span class="box">
    <Icon name={if has_failed { icons.image_off } else { icons.image }}/>
    {description}
    if has_failed { <small>"The picture couldn’t be loaded."</small> }
  </span>
}
