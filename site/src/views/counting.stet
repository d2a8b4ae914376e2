// The controls for the handful, the sizes of the piles, and where to count from.
import big { Integer }
import icons { Icon }
import widgets/toasts
import ../entry { read_count }
import ../piles { largest_size, max_sizes, smallest_size }
import ../playback
import ../session
import ../tally { largest_handful }
import ../words { Treasure }

const new_pile_size = 2

pub view Counting() {
  <section class="panel counting">
    <h2>"How the dragon counts"</h2>
    <div class="rule handful">
      <Stepper
        label="coins in a handful"
        amount={session.tune.handful}
        least={1}
        most={largest_handful}
        on.change={session.change((edit it) => it.handful = value)}
      />
      <p>
        if session.tune.handful == 1 { "coin on every beat" } else { "coins on every beat" }
      </p>
    </div>
    <Sizes/>
    <Jump/>
  </section>
}

view Sizes() {
  live count = session.tune.sizes.size

  // These are above the list, so that they stay under the pointer as it grows and shrinks.
  <div class="row">
    <p class="count">"{@count + 1} piles"</p>
    <button
      class="small"
      disabled={@count == max_sizes}
      on.click={session.change((edit it) => it.sizes.push(new_pile_size))}
    >
      "Add a pile"
    </button>
    <button
      class="small"
      disabled={@count == 1}
      on.click={session.change((edit it) => it.sizes.truncate(it.sizes.size - 1))}
    >
      "Remove a pile"
    </button>
  </div>
  <div class="sizes">
    for level, size in session.tune.sizes key level {
      (things, container) = (Treasure.at(level).plural, Treasure.at(level + 1).name)
      <div class="rule">
        <Stepper
          label="{things} in a {container}"
          amount={size}
          least={smallest_size}
          most={largest_size}
          on.change={session.change((edit it) => it.sizes[level] = value)}
        />
        <p>"{things} make a {container}"</p>
      </div>
    }
  </div>
}

// It only ever reports a number from `least` to `most`.
view Stepper(label: Str, amount: Int, least: Int, most: Int, on.change: Int) {
  fn enter(text: Str) {
    typed = read_count(text).to_int() catch _ { none }
    if typed is some(number) and least <= number <= most {
      on.change(number)
    } else {
      toasts.show("Choose a whole number from {least} to {most.with_commas()}.", kind: :warning)
    }
  }

  <div class="stepper">
    <button aria-label="Fewer {label}" disabled={amount <= least} on.click={on.change(amount - 1)}>
      <Icon name={icons.minus}/>
    </button>
    <input
      aria-label="Number of {label}"
      inputmode="numeric"
      autocomplete="off"
      value="{amount}"
      on.change={enter(value)}
    />
    <button aria-label="More {label}" disabled={amount >= most} on.click={on.change(amount + 1)}>
      <Icon name={icons.plus}/>
    </button>
  </div>
}

view Jump() {
  var typed = ""
  var problem = ""

  fn jump() {
    count = read_count(@typed) catch refusal {
      @problem = refusal.message
      return
    }

    @problem = ""
    playback.jump_to(count)
  }

  <form class="jump" on.submit={jump()}>
    <label for="jump">"Jump to any count"</label>
    <div class="entry">
      <input
        id="jump"
        placeholder="1,000 or 10^100"
        autocomplete="off"
        value={edit @typed}
        on.input={@problem = ""}
      />
      <button>"Jump"</button>
    </div>
    if not @problem.is_empty() { <p class="danger" role="alert">{@problem}</p> }
    if not session.tune.start.is_zero() {
      <button type="button" class="link" on.click={playback.jump_to(Integer.from_int(0))}>
        "Empty the hoard"
      </button>
    }
  </form>
}
