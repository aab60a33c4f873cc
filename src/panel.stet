// The column beside the stage: the numbers for what's selected, and the tool's keys.
import extra/term_ui as ui
import extra/tui { Style }
import ./keys
import ./placement { joint_point, place }
import ./shading
import ./skeleton { degree }
import ./studio { Studio }

const width = 24
const heading = Style { bold: true }
const warning = Style { color: :red }

pub fn show(studio: Studio) {
  ui.column(width: :fixed(width), padding: (1, 0), () => {
    ui.column(height: :fill, () => match studio.tool {
      :outline => outline_details(studio)
      :bones => {
        bone_details(studio)
        count("Bones outside", studio.puppet().bones_outside().size)
        advice("A new bone starts at the yellow joint. To branch, press Space on another.")
      }
      :pose => {
        bone_details(studio)
        pinch_count(studio)
        detail("Pinned joints", "{studio.puppet().pins.size}")
      }
      :paint => paint_details(studio)
      :sheet => sheet_details(studio)
    })

    for (key, help) in keys.legend(studio.tool) {
      ui.row(() => {
        ui.label(key, style: Style { color: :cyan }, width: :fixed(6))
        ui.label(help)
      })
    }
  })
}

fn detail(name: Str, value: Str, style: Style = Style {}) {
  ui.row(style: style, () => {
    ui.label(name, width: :fill)
    ui.label(" {value}")
  })
}

// A count that should be 0.
fn count(name: Str, amount: Size) {
  detail(name, "{amount}", if amount > 0 { warning } else { Style {} })
}

fn advice(text: Str) {
  ui.label("")
  ui.text(text, style: Style { dim: true })
}

fn degrees(angle: Int) -> Text { "{F64(angle) / F64(degree)}°" }

fn outline_details(studio: Studio) {
  detail("Corners", "{studio.puppet().corners.size}")
  detail("Skin points", "{studio.puppet().skin.size}")
  advice("Each new corner goes after the yellow one. Space on a corner selects it.")
}

fn bone_details(studio: Studio) {
  if studio.puppet().bone_count() == 0 { return ui.text("There are no bones yet.") }
  index = studio.bone() else return ui.label("the root", style: heading)
  (skeleton, pose) = (studio.puppet().skeleton, studio.shown_pose())
  (bone, angle) = (skeleton.bones[index], pose.angles[index])
  is_at_limit = angle == bone.limits.least or angle == bone.limits.most

  // This is measured in the pose, so that a student can watch it stay the same.
  placed = place(skeleton, pose)
  length = (joint_point(placed, :tip(index)) - joint_point(placed, bone.start)).length()

  ui.label(bone.name, style: heading)
  detail("Length", length.to_fixed(1))
  detail("Limits", "{degrees(bone.limits.least)} to {degrees(bone.limits.most)}")
  detail("Angle", degrees(angle), if is_at_limit { warning } else { Style {} })
}

fn pinch_count(studio: Studio) {
  count("Pinched points", studio.figure().pinches(studio.puppet()).size)
}

fn paint_details(studio: Studio) {
  puppet = studio.puppet()
  selected = studio.bone() else return ui.text("There are no bones yet.")
  ui.label(puppet.skeleton.bones[selected].name, style: heading)
  color_scale()
  pinch_count(studio)
  detail("The mouse paints", studio.brush.name)

  point = puppet.skin[studio.nearest_point() else return]
  percents = point.weights.percents
  ui.label("")
  detail(
    if point.is_painted { "◉ Painted point" } else { "◉ Tied point" },
    "{percents.sum()}%",
    heading,
  )
  for bone in List.filled_by(percents.size, each => each).sorted_by(each => -Int(percents[each])) {
    if percents[bone] == 0 { break }
    style = Style { color: if bone == selected { :yellow } else { :usual } }
    detail(puppet.skeleton.bones[bone].name, "{percents[bone]}%", style)
  }
}

fn color_scale() {
  ui.row(() => {
    ui.label("0% ")
    ui.canvas(
      height: :fixed(1),
      (edit frame) => for column in 0..frame.columns {
        color = shading.heat(F64(column) / F64(max(frame.columns - 1, 1))).color()
        frame.put(column, 0, " ", Style { background: color })
      },
    )
    ui.label(" 100%")
  })
}

fn sheet_details(studio: Studio) {
  slot = studio.selected_slot() else return
  ui.label(studio.puppet().sheet[slot].name, style: heading)
  detail("Pose", "{slot + 1} of {studio.puppet().sheet.size}")
}
