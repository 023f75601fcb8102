// A small console recalls the equaliser and fader from a show file that an older build saved.
import json
import scenes { Scene, Scope }

// Last year's build allowed more gain, and had a pad but no low cut.
type OldGain = Int where -18 <= it <= 18
data OldBand { gain: OldGain = 0 }
data OldEqualiser { bands: [OldBand; 3] = [OldBand {}; 3], pad: Bool = false }
data OldStrip { preamp: u8 = 20, eq: OldEqualiser = OldEqualiser {}, fader: F64 = -5.0 }

type Gain = Int where -15 <= it <= 15
type Level = F64 where -90.0 <= it <= 10.0
data Band { gain: Gain = 0 }
data Equaliser { bands: [Band; 3] = [Band {}; 3], low_cut: Bool = true }

data Strip { preamp: u8 = 35, eq: Equaliser = Equaliser {}, fader: Level = -90.0 }
  where preamp <= 60

fn old_show_file() -> Text {
  var console = [OldStrip {}; 3]
  console[0].eq.bands[2].gain = 4
  console[1].eq.bands[2].gain = 18
  json.encode(scenes.store_scene(console))
}

fn main() {
  for field in scenes.fields<Strip>() {
    Console.print(
      "{field.path.pad_end(16)} {if field.kind is :flag { "on or off" } else { "{field.range}" }}"
    )
  }

  var console = [Strip {}; 3]
  scene = json.decode<Scene>(old_show_file())
  scope = Scope<Strip>.of(["eq", "fader"])
  outcomes = scenes.recall_scene(edit console, scene, [0, 1], scope)

  for channel, outcome in outcomes {
    summary = match outcome {
      :recalled(report) =>
        "recalled, without {(report.not_in_scene + report.not_in_strip).join(" or ")}"
      :refused(refusal) => "refused. {refusal}"
      :not_chosen => "not chosen"
      :not_stored => "not in the scene"
    }

    strip = console[channel]
    Console.print("\nChannel {channel + 1}: {summary}")
    Console.print("  preamp {strip.preamp}, top band {strip.eq.bands[2].gain}, fader {strip.fader}")
  }
}
