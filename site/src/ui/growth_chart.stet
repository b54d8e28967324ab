// The whole record at a glance, with a tick for each skill shown and for each cheer.
import ../teaching/book { Book }

pub view GrowthChart(book: Book) {
  <div class="growth" role="img" aria-label="When each skill was shown, and when you cheered">
    for page in book.skills.reversed() {
      <span>{page.skill.label}</span>
      <svg
        id="growth-{page.skill.name}"
        viewBox="0 0 {book.movements} 1"
        preserveAspectRatio="none"
      >
        if page.learned is some(at) { <rect x={at} width={book.movements - at} height="1"/> }
        <path d={ticks(page.moments.map(at => F64(at) + 0.5))}/>
      </svg>
    }
    <span>"Cheers"</span>
    <svg id="growth-cheers" viewBox="0 0 {book.movements} 1" preserveAspectRatio="none">
      // A cheer comes between two movements.
      <path d={ticks(book.cheer_moments.map(after => F64(after)))}/>
    </svg>
    <p>
      <span>"Wriggle 1"</span>
      <span>"Shaded once learned"</span>
      <span>{book.movements.with_commas()}</span>
    </p>
  </div>
}

fn ticks(positions: [F64]) -> Text { positions.map(x => "M{x.to_fixed(1)} 0.2V0.8").join("") }
