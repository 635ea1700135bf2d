// The fingerposts and the villages' name boards, drawn in centimetres.
import ../rules/signage { Arm, Line }

// `arms` are as they stand, going clockwise, and the first is `angle` degrees clockwise from
// pointing straight away from the eye. From far off, the lettering can't be made out. The arm
// over the exit `faced` is picked out. `chalk` has the chalked miles, by village.
pub view Signpost(
  arms: List<Arm>,
  angle: F64,
  faced: Int?,
  names: Map<Int, Text>,
  chalk: Map<Int, Int>,
  has_ribbon: Bool,
  is_legible: Bool,
) {
  live gap = if arms.size == 4 { 112.0 } else { 92.0 }
  live top = -312.0 - @gap * if arms.size == 4 { 1.0 } else { 2.0 }

  <g class="signpost">
    <ellipse class="shadow" cx="30" rx="70" ry="9"/>
    for exit, arm in arms key exit {
      <Finger
        arm={arm}
        angle={angle + 360.0 * F64(exit) / F64(arms.size)}
        height={-250.0 - @gap * F64(tier(arms, exit))}
        is_faced={faced == exit}
        names={names}
        chalk={chalk}
        is_legible={is_legible}
      />
    }
    <path class="paint" d="M-11 0L-9 {@top}H9L11 0Z"/>
    <path class="iron" d="M-15 0V-46H15V0ZM-11 -82v-34h22v34ZM-11 -150v-34h22v34Z"/>
    <path class="iron" d="M-15 {@top}h30v8h-30Z"/>
    <circle class="finial" cy={@top - 19.0} r="17"/>
    if has_ribbon { <Ribbon/> }
  </g>
}

// She ties one round each post that she's sure of.
view Ribbon() {
  <path
    class="ribbon"
    d="M-13 -180v-12h26v12ZM12 -186q26 -34 38 -16q4 16 -38 16q40 2 62 34l-16 0l-2 12q-14 -34 -44 -46Z"
  />
}

// The arms are at different heights, so that none hides another. An arm's height goes by the
// lettering and not by the lane that it belongs over, or else it would give the answer away.
fn tier(arms: [Arm], exit: Int) -> Int {
  villages = arms.map(arm => arm.lines.first()?.village else Int.max_value())
  lowest = villages.find_where(village => village == villages.min()) else panic("a post has arms")
  steps = (exit - lowest).floor_mod(arms.size)
  if arms.size == 4 { steps % 2 } else { steps }
}

view Finger(
  arm: Arm,
  angle: F64,
  height: F64,
  is_faced: Bool,
  names: Map<Int, Text>,
  chalk: Map<Int, Int>,
  is_legible: Bool,
) {
  // An arm is drawn more broadside than it really is, which keeps its lettering readable.
  live drawn = (2.4 * angle.to_radians().sin()).atan2(angle.to_radians().cos())
  live across = @drawn.sin()
  live away = @drawn.cos()
  live side = if @across < 0.0 { -1.0 } else { 1.0 }
  live root = 38.0 + 2.0 * @away
  live tip = 38.0 - 4.0 * @away

  <g
    class="finger"
    class.faced={is_faced}
    transform="matrix({@across.abs()} {0.05 * @away * @side} 0 1 0 {height})"
  >
    <path
      class="paint"
      transform="scale({@side} 1)"
      d="M0 {-@root}L290 {-@tip}L328 0L290 {@tip}L0 {@root}Z"
    />
    if is_legible {
      <g transform="translate({if @side < 0.0 { -282 } else { 30 }} 0)">
        if arm.lines.is_empty() { <text class="by-road" x="126" y="10">"By-road"</text> }
        for row, line in arm.lines key row {
          y = 26 + 32 * row - 16 * arm.lines.size
          <Lettering
            line={line}
            name={names[line.village]}
            chalked={chalk.get(line.village)}
            y={y}
          />
        }
      </g>
    }
  </g>
}

view Lettering(line: Line, name: Str, chalked: Int?, y: Int) {
  <text class="name" y={y}>{name}</text>
  if line.miles is some(miles) {
    <text class="miles" x="252" y={y}>"{miles}"</text>
  } else if chalked is some(miles) {
    <rect class="slate" x="214" y={y - 25} width="46" height="30" rx="5"/>
    <text class="chalk" x="236" y={y}>"{miles}"</text>
  } else {
    <g class="lichen" transform="translate(240 {y - 10})">
      <circle r="13"/>
      <circle cx="-13" cy="3" r="8"/>
      <circle cx="11" cy="-5" r="8"/>
      <circle cx="-3" cy="-3" r="5"/>
    </g>
  }
}

pub view NameBoard(name: Str, is_legible: Bool) {
  <g class="name-board">
    <ellipse class="shadow" cx="20" rx="110" ry="9"/>
    <path class="iron" d="M-82 0V-110h11V0ZM71 0V-110h11V0Z"/>
    <rect class="paint" x="-122" y="-152" width="244" height="62" rx="8"/>
    if is_legible { <text y="-110">{name}</text> }
  </g>
}
