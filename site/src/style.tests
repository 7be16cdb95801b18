// The colours in style.css.
import colors

const style_sheet: Str = embed "../style.css"

// This is WCAG's formula.
fn contrast_on_white(color: colors.Color) -> F64 {
  light =
    [color.red(), color.green(), color.blue()].map(it => colors.srgb_to_linear(F64(it) / 255.0))
  1.05 / (0.2126 * light[0] + 0.7152 * light[1] + 0.0722 * light[2] + 0.05)
}

test "every slot's colour has a contrast of at least 4.5 to 1 on white" {
  slot = each(0..10)
  (_, some(rest)) = style_sheet.cut_text(".slot-{slot} \{ --slot: ") else panic("there's no rule")
  color = colors.parse(rest.cut(' ').0) else panic("the rule has no colour")
  expect contrast_on_white(color) >= 4.5
}
