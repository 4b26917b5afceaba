// The ring as a drawing. The viewer is at the top, and each arrow runs clockwise from a watcher to
// the person whom they look after. Someone who is away sits outside the arrows, beside their place.
import extra/zoomable { Zoomable }
import ../../src/circle { Member }
import ./quiet
import ./week_names { monday_name }

const least_radius = 140.0
const seat_radius = 23.0
const away_seat_radius = 16.0
const away_offset = 28.0
const degree = 3.141592653589793 / 180.0

// With more members than this, the names are too small to read without zooming in.
const most_without_zoom = 16

pub view RingPicture(members: List<Member>) {
  if members.size > most_without_zoom {
    <Zoomable label="The ring">
      <div class="above-buttons"><Drawing members={members}/></div>
    </Zoomable>
  } else {
    <Drawing members={members}/>
  }
}

view Drawing(members: List<Member>) {
  radius = max(least_radius, F64(members.size) * 15.0)
  step = 360.0 / F64(max(1, members.size))
  top = members.find_where(member => member.is_me) else 0
  away_count = members.count(member => member.back_on is not none)
  edge = radius + (if away_count > 0 { away_offset + away_seat_radius } else { seat_radius })
  (across, down) = (edge + 102.0, edge + 37.0)

  <svg
    viewBox="{-across} {-down} {2.0 * across} {2.0 * down}"
    role="img"
    aria-label="A ring of {members.size.with_noun("member", "members")}"
  >
    <circle class="middle" r={radius - 48.0}/>
    <g transform="scale({radius / least_radius})">
      <text class="count" y="6">"{members.size}"</text>
      <text class="caption" y="32">"in the ring"</text>
      if away_count > 0 { <text class="caption" y="50">"({away_count} away)"</text> }
    </g>
    for i, member in members {
      angle = step * F64(i - top)
      if member.watcher is some(watcher) {
        <g
          class="arrow {quiet.warmth(member.quiet_days).name}"
          class.next={member.is_most_overlooked}
        >
          <title>"{watcher} watches {member.name}"</title>
          <Arrow
            radius={radius}
            start={angle - step * F64(seats_from_watcher(members, i))}
            end={angle}
          />
        </g>
      }
      <Seat member={member} radius={radius} angle={angle} across={across}/>
    }
  </svg>
}

fn seats_from_watcher(members: [Member], at: Int) -> Int {
  var seats = 1
  while seats < members.size and members[(at - seats).floor_mod(members.size)].back_on is not none {
    seats += 1
  }

  seats
}

// Angles are in degrees, clockwise from the top.
fn point(radius: F64, angle: F64) -> (F64, F64) {
  (radius * (angle * degree).sin(), -radius * (angle * degree).cos())
}

view Arrow(radius: F64, start: F64, end: F64) {
  (tail, head) = (start + clearance(radius, 6.0), end - clearance(radius, 14.0))
  ((x1, y1), (x2, y2)) = (point(radius, tail), point(radius, head))
  large_arc = if head - tail > 180.0 { 1 } else { 0 }

  <path class="shaft" d="M {x1} {y1} A {radius} {radius} 0 {large_arc} 1 {x2} {y2}"/>
  <path class="head" d="M -1 -6 L 10 0 L -1 6 Z" transform="translate({x2} {y2}) rotate({head})"/>
}

// The angle that takes an arrow from a seat's center to `gap` beyond its edge.
fn clearance(radius: F64, gap: F64) -> F64 { (seat_radius + gap) / radius / degree }

view Seat(member: Member, radius: F64, angle: F64, across: F64) {
  is_away = member.back_on is not none
  (distance, size) = if is_away {
    (radius + away_offset, away_seat_radius)
  } else {
    (radius, seat_radius)
  }

  (x, y) = point(distance, angle)
  (name_x, name_y) = point(distance + size + 14.0, angle)
  (is_left, is_right) = (x < -30.0, x > 30.0)
  room = across - name_x.abs()
  (name_start, name_width) = if is_left {
    (-across, room)
  } else if is_right {
    (name_x, room)
  } else {
    (name_x - 60.0, 120.0)
  }

  <g class="seat" class.me={member.is_me} class.away={is_away}>
    if member.back_on is some(monday) {
      <title>"{member.name} is away until {monday_name(monday)}"</title>
    }
    <circle cx={x.round()} cy={y.round()} r={size}/>
    <text class="initial" x={x} y={y}>{first_letters(member.name.trim(), 1)}</text>
    // Even a few letters can be too wide, and only HTML can shorten text to fit.
    <foreignObject x={name_start} y={name_y - 12.0} width={name_width} height="24">
      <div class="name" class.left={is_left} class.right={is_right}>
        if member.is_me { "You" } else { {short_name(member.name)} }
      </div>
    </foreignObject>
  </g>
}

fn short_name(name: Str) -> Text {
  first_name = name.trim().cut(' ').0
  if first_name.char_count() <= 10 { first_name } else { "{first_letters(first_name, 8)}…" }
}

fn first_letters(name: Str, count: Int) -> Text {
  var letters = ""
  for letter in name.chars {
    if letters.char_count() < count { letters.push_char(letter) }
  }

  letters
}
