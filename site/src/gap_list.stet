// Lists the gaps from left to right, with buttons to tune each one.
import icons
import ./drafting
import ./game
import ./rules/coins { Kind }
import ./rules/cutting { clicked_gap }
import ./rules/gaps { Gap }
import ./rules/gesture { Tool }
import ./toolbar { IconButton }
import ./tuners

// The places of the tuners that have the pointer and the focus.
var pointed: Int? = none
var focused: Int? = none

pub live lit = [@pointed, @focused].filter_map(gap_at)

fn gap_at(place: Int?) -> Gap? { try tuners.all.get(try place) }

// A tuner that's removed doesn't hear the pointer or the focus leave.
task forget_removed_tuners {
  restart on tuners.all

  if gap_at(@pointed) is none { @pointed = none }
  if gap_at(@focused) is none { @focused = none }
}

pub view GapList() {
  <div class="gaps" tabindex="-1">
    for place, tuner in tuners.all key place {
      match tuner {
        some(gap) => <GapTuner gap={gap} place={place} position={tuners.position_at(place)}/>
        none => <div class="blank"></div>
      }
    }
    if tuners.openings.is_empty() { <p class="muted">{instructions(drafting.tool)}</p> }
  </div>
}

view GapTuner(gap: Gap, place: Size, position: Int) {
  <div
    class="gap"
    on.pointerenter={@pointed = place}
    on.pointerleave={@pointed = none}
    on.focusin={@focused = place}
    on.focusout={@focused = none}
  >
    <IconButton
      label="Narrow gap {position + 1}"
      icon={icons.minus}
      disabled={gap.width() <= 1}
      on.click={tuners.tune(place, -1)}
    />
    <span>
      <span><GapNumber position={position}/>" " <strong>"{gap.width()} mm"</strong></span>
      " "
      <small>{what_fits(gap, game.kinds)}</small>
    </span>
    <IconButton
      label="Widen gap {position + 1}"
      icon={icons.plus}
      disabled={gap.width() >= gaps.widest_gap}
      on.click={tuners.tune(place, 1)}
    />
  </div>
}

pub view GapNumber(position: Int) {
  <b class="gap-number" role="img" aria-label="Gap {position + 1}">{gaps.mark(position)}</b>
}

fn what_fits(gap: Gap, kinds: [Kind]) -> Text {
  match kinds.filter(kind => gap.fits(kind)) {
    [] => "fits nothing"
    [only] => "fits {only.plural}"
    [.., largest] => "up to {largest.plural}"
  }
}

fn instructions(tool: Tool) -> Text {
  match tool {
    :draw => "Drag on the paper to draw a rail. A slope of 6° to 10° is a gentle one."
    :move => "Drag a rail's end to tilt or stretch it, or its middle to slide it."
    :cut => "Drag along a rail to cut a gap, or click it for one of {clicked_gap} mm."
    :erase => "Click a rail to erase it, and get its ink back."
  }
}
