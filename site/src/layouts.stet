// The page's layouts, and where each begins. `main` is given the classes of the one that's in use,
// and the style sheets ask for those. Browsers can't yet give a media query a name in CSS.

// In `columns` the cards are at the courtyard's sides, and in `stacked` they're above and below it.
// `sideways` squeezes the columns onto a sideways phone, and `cramped` squeezes them further.
// The three that are short of room share the class `compact`.
pub table Layout | classes: Literal {
  columns        | ""
  stacked        | "compact stacked"
  sideways       | "compact sideways"
  cramped        | "compact sideways cramped"
}

const sideways_phone = "(max-height: 520px) and (min-width: 521px)"

// Under a browser's bars, a sideways phone can be as little as 320 high.
const short_phone = "(height < 400px)"

const upright_phone = "(max-width: 700px)"
const upright_tablet = "(max-width: 1000px) and (min-height: 900px)"

// Two columns would leave this one's courtyard less than 340 wide.
const narrow_window = "(width < 804px) and (min-height: 640px)"

fn best_fit() -> Layout {
  if Window.matches_media(sideways_phone) {
    return if Window.matches_media(short_phone) { :cramped } else { :sideways }
  }

  is_upright = Window.matches_media("{upright_phone}, {upright_tablet}, {narrow_window}")
  if is_upright { :stacked } else { :columns }
}

pub var current = best_fit()

task follow_the_window {
  loop {
    @current = best_fit()
    await Window.wait_for(["resize"])
  }
}
