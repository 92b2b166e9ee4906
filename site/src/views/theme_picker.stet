import icons { Icon }
import widgets/menus
import ../draft
import ../rules/theme { Palette, Typeface }

pub view ThemePicker() {
  live chosen = draft.current.theme

  <menus.Popover class="ghost" aria-label="Style" popup_label="Colors and type">
    view label() {
      <Icon name={icons.palette}/><span class="wide-only">"Style"</span>
    }
    <div class="choices" role="group" aria-label="Colors">
      for palette in Palette.all {
        <button
          class="ghost"
          aria-pressed={@chosen.palette == palette}
          on.click={draft.change(it => it.theme.palette = palette)}
        >
          <span
            class="swatch"
            style.background-color={palette.accent}
            style.border-color={palette.backdrop}
          ></span>
          {palette.label}
        </button>
      }
    </div>
    <div class="choices" role="group" aria-label="Type">
      for typeface in Typeface.all {
        <button
          class="ghost"
          aria-label={typeface.label}
          aria-pressed={@chosen.typeface == typeface}
          on.click={draft.change(it => it.theme.typeface = typeface)}
        >
          <span class="specimen">
            <b style.font-family={typeface.titles}>"A"</b>
            <span style.font-family={typeface.text}>"bc"</span>
          </span>
          {typeface.label}
        </button>
      }
    </div>
  </menus.Popover>
}
