// The scene: the dragon, what it says, and its piles with their drums.
import big { Integer }
import ../drums { Drum }
import ../piles { Count }
import ../session
import ../words { Treasure, shortened, spoken, with_commas }
import ./art

const shelf_width = 80.0
const shelf_height = 130.0

// Where the things in the top pile go, as a column and a row. It's drawn full from ten upward.
const heap_places = [
  (1.0, 0.0), (2.0, 0.0), (1.5, 1.0), (0.0, 0.0), (0.5, 1.0),
  (3.0, 0.0), (2.5, 1.0), (1.0, 2.0), (2.0, 2.0), (1.5, 3.0),
]

// A total with more digits than this is set in small type, in a box that scrolls.
const most_large_digits = 15

pub view Cave() {
  live piles = session.tally.piles
  live total = with_commas(@piles.total)
  live digits = @piles.total.decimal().size
  live is_enormous = @digits > most_large_digits

  <div class="cave" class.enormous={@is_enormous}>
    <art.Stalactites/>
    <div class="total">
      <div class="scroller" tabindex={if @is_enormous { 0 }}>
        <strong id="total" style.--characters={@total.size}>{@total}</strong>
      </div>
      <p>
        "{Treasure.coin.noun_for(@piles.total)} in the hoard"
        if @is_enormous { " ({@digits.with_commas()} digits)" }
      </p>
    </div>
    <div class="bubble">
      <div class="scroller" tabindex={if @is_enormous { 0 }}>
        if @piles.total.is_zero() { <p>"Press Play, and I'll begin."</p> }
        <p id="speech">"{spoken(@piles)}!"</p>
      </div>
    </div>
    <ol class="piles" aria-label="The piles, from the largest down">
      <TopPile treasure={Treasure.at(@piles.sizes.size)} amount={@piles.top}/>
      for level in reverse 0..@piles.sizes.size {
        <Pile
          level={level}
          size={@piles.sizes[level]}
          amount={@piles.digits[level]}
          drum={session.tune.drum_at(level)}
          has_carried={session.tally.carries[level]}
          beat_key={@total}
        />
      }
    </ol>
    <div class="perch">
      // A new key draws it afresh, which starts its animation again.
      <art.Dragon key={@total} is_speaking={session.tally.before is not none}/>
      <p class="handful"><small>"Each handful is"</small>{spoken(session.tally.handful)}</p>
    </div>
  </div>
}

// A pile has a place for each thing that it takes to fill it.
view Pile(level: Int, size: Int, amount: Int, drum: Drum, has_carried: Bool, beat_key: Str) {
  live treasure = Treasure.at(level)
  live columns = if size <= 4 { 1 } else if size <= 8 { 2 } else { 3 }
  live cell =
    min(38.0, min(shelf_width / F64(@columns), shelf_height / F64(size.ceil_div(@columns))))

  <li class="pile pile-{@treasure.name}">
    <svg
      class="shelf"
      viewBox="0 0 {F64(@columns) * @cell} {shelf_height}"
      preserveAspectRatio="xMidYMax"
      aria-hidden="true"
    >
      for place in 0..size {
        x = F64(place % @columns) * @cell
        y = shelf_height - F64(place / @columns + 1) * @cell
        <g
          class={if place < amount { "thing" } else { "gap" }}
          transform="translate({x} {y}) scale({@cell / 25.0})"
        >
          <art.TreasureShape treasure={@treasure}/>
        </g>
      }
    </svg>
    <p class="amount">
      <b>{amount}</b> <small>{@treasure.noun_for(Integer.from_int(amount))}</small>
    </p>
    <div
      class="drum"
      class.struck={session.beat.strikes.has(drum)}
      key={beat_key}
      style.--rank={Int(drum)}
    >
      if has_carried { <span class="carry" aria-label="carried">"↖"</span> }
      <art.DrumShape/>
      <small>{drum.name}</small>
    </div>
  </li>
}

view TopPile(treasure: Treasure, amount: Count) {
  live drawn = min(amount.to_int() else heap_places.size, heap_places.size)

  <li class="pile top pile-{treasure.name}">
    <svg
      class="shelf"
      viewBox="0 0 {shelf_width} {shelf_height}"
      preserveAspectRatio="xMidYMax"
      aria-hidden="true"
    >
      for place, (column, row) in heap_places key place {
        <g
          class={if place < @drawn { "thing" } else { "gap" }}
          transform="translate({column * 20.0} {shelf_height - 20.0 - row * 18.0}) scale(0.82)"
        >
          <art.TreasureShape treasure={treasure}/>
        </g>
      }
    </svg>
    <p class="amount"><b>{shortened(amount)}</b> <small>{treasure.noun_for(amount)}</small></p>
    <div class="drum"><small>"never full"</small></div>
  </li>
}
