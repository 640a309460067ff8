// Lists the gaps in the order of their numbers, with buttons to tune each one.
import icons
import ./drafting
import ./game
import ./rules/currency { Kind }
import ./rules/cutting { clicked_gap }
import ./rules/gaps { Gap }
import ./rules/gesture { Tool }
import ./rules/numbering
import ./toolbar { IconButton }
import ./tuners

// The seats of the tuners that have the pointer and the focus.
var pointed: Int? = none
var focused: Int? = none

pub live lit = [@pointed, @focused].filter_map(gap_at)

fn gap_at(seat: Int?) -> Gap? { (try tuners.seats.get(try seat))?.gap }

// A tuner that's removed doesn't hear the pointer or the focus leave.
task forget_removed_tuners {
  restart on tuners.seats

  if gap_at(@pointed) is none { @pointed = none }
  if gap_at(@focused) is none { @focused = none }
}

pub view GapList() {
  <div class="gaps" tabindex="-1">
    for seat, seated in tuners.seats key seat {
      match seated {
        some(shown) => <GapTuner gap={shown.gap} number={shown.number} seat={seat}/>
        none => <div class="blank"></div>
      }
    }
    if tuners.numbered_gaps.is_empty() { <p class="muted">{instructions(drafting.tool)}</p> }
  </div>
}

view GapTuner(gap: Gap, number: Int, seat: Size) {
  <div
    class="gap"
    on.pointerenter={@pointed = seat}
    on.pointerleave={@pointed = none}
    on.focusin={@focused = seat}
    on.focusout={@focused = none}
  >
    <IconButton
      label="Narrow gap {number}"
      icon={icons.minus}
      disabled={gap.width() <= 1}
      on.click={tuners.tune(seat, -1)}
    />
    <span>
      <span><GapNumber number={number}/>" " <strong>"{gap.width()} mm"</strong></span>
      " "
      <small>{what_fits(gap, game.kinds)}</small>
    </span>
    <IconButton
      label="Widen gap {number}"
      icon={icons.plus}
      disabled={gap.width() >= gaps.widest_gap}
      on.click={tuners.tune(seat, 1)}
    />
  </div>
}

pub view GapNumber(number: Int) {
  <b class="gap-number" role="img" aria-label="Gap {number}">{numbering.mark(number)}</b>
}

fn what_fits(gap: Gap, kinds: [Kind]) -> Text {
  match kinds.filter(kind => gap.fits(kind)) {
    [] => "fits nothing"
    [only] => "fits {only.plural}"
    [.., largest] => "up to {largest.plural}"
  }
}

fn instructions(tool: Tool) -> Text {
  match tool {
    :draw => "Drag on the paper to draw a rail. A slope of 6° to 10° is a gentle one."
    :move => "Drag a rail's end to tilt or stretch it, or its middle to slide it."
    :cut => "Drag along a rail to cut a gap, or click it for one of {clicked_gap} mm."
    :erase => "Click a rail to erase it, and get its ink back."
  }
}
