// The teleprompter's screen, where the game is played.
import ./playing
import ./rules/cursor { Cursor, pixel }
import ./rules/game { line_y, slab_height }
import ./rules/grammar { can_continue }
import ./rules/line { Platform, line_width }
import ./rules/recording { Recording }
import ./rules/scoring { Landing }
import ./rules/scroll { screen_height }
import ./show

// The lines above this one have left the screen.
live first_shown = max(0, (playing.run.scroll.top / pixel - line_y(0)) / game.line_spacing)
live next_index = playing.run.next_index
live lines_written = playing.run.lines.size
live is_standing = playing.run.cursor.footing is not none

// The player is shown which words fit until they've finished a story.
live is_coaching = playing.run.bulletin.finished_stories() == 0

fn to_pixels(units: Int) -> F64 { F64(units) / F64(pixel) }

// The event gives pixels of the window, and the screen may be drawn at any size.
fn aim_at(event: PointerEvent) {
  if event.button != 0 or not show.takes_clicks { return }
  scale = F64(line_width) / event.width
  x = (event.x * scale).round().to_int_clamped(0, line_width)
  y = (event.y * scale).round().to_int_clamped(0, screen_height)
  playing.aim(x, y)
}

pub view Screen() {
  <svg
    class="screen"
    viewBox="0 0 {line_width} {screen_height}"
    role="img"
    aria-label="The teleprompter"
    on.pointerdown={aim_at(event)}
  >
    <TopEdge/>
    <g class="script" transform="translate(0 {-to_pixels(playing.run.scroll.top)})">
      <CueMark/>
      <Trail/>
      if show.programme is :challenge(rival) { <RivalsRoute rival={rival}/> }
      for landing in playing.run.landings {
        if landing.line_index >= @first_shown { <ReadWord landing={landing}/> }
      }
      for index in @next_index..playing.run.lines.size { <UnreadLine index={index}/> }
      for aim in playing.controls.aims {
        <path class="aim" d="M{aim.x} {line_y(aim.line_index) - 3}l-7 -11h14z"/>
      }
      if playing.run.landings.last() is some(latest) {
        <Award key={latest.line_index} landing={latest}/>
      }
      <CursorFigure figure={playing.run.cursor}/>
    </g>
  </svg>
}

view CueMark() {
  <text class="direction" x="50%" y="120">"[ JUMP DOWN TO A WORD ]"</text>
  <text class="direction" x="50%" y="156">"[ FIRST STORY ONLY: GREEN WORDS FIT ]"</text>
  if show.programme is :challenge(_) {
    <text class="direction" x="50%" y="192">"[ BLUE MARKS SHOW YOUR RIVAL’S WORDS ]"</text>
  }

  span = game.cue_mark

  if @next_index == 0 and @is_standing {
    <rect class="cue-mark" x={span.left} y={game.cue_mark_y} width={span.width()} height="8"/>
  }
}

// The top of the screen glows more as the cursor nears it.
view TopEdge() {
  live alarm = (100 - playing.run.depth() / 3).clamp(12, 100)

  <linearGradient id="glow" x2="0" y2="1">
    <stop offset="0" stop-color="#ff2540" stop-opacity="0.8"/>
    <stop offset="1" stop-color="#ff2540" stop-opacity="0"/>
  </linearGradient>
  <rect class="alarm" x="-5%" width="110%" height="150" fill="url(#glow)" opacity="{@alarm}%"/>
}

// A thread joins the words of each story, so that the eye can follow it down the screen.
view Trail() {
  for i in 1..playing.run.landings.size {
    (from, to) = (playing.run.landings[i - 1], playing.run.landings[i])
    if to.line_index < @first_shown or from.said.ends_story() { continue }
    (x1, y1) = (from.platform.span().middle(), line_y(from.line_index) + slab_height)
    (x2, y2) = (to.platform.span().middle(), line_y(to.line_index))
    <path class="trail" d="M{x1} {y1}C{x1} {y2} {x2} {y1} {x2} {y2}"/>
  }
}

// This is drawn before the words, and in the space above them, so it can't hide a letter.
view RivalsRoute(rival: Recording) {
  for landing in rival.landings if @first_shown <= landing.line_index < @lines_written {
    <RivalsWord landing={landing} is_last={landing == rival.landings.last()}/>
  }
}

// A spent line isn't drawn, so the rival's word stays behind for the mark to point to.
view RivalsWord(landing: Landing, is_last: Bool) {
  live is_shared = playing.run.landings.any(mine => {
    mine.line_index == landing.line_index and mine.platform == landing.platform
  })

  span = landing.platform.span()

  <g
    class="rival"
    class.stumble={landing.said.is_stumble}
    transform="translate(0 {line_y(landing.line_index)})"
  >
    // A mark is never wider than its word, even if that's a single letter.
    <g transform="translate({span.middle()} -5) scale({if span.width() < 24 { 1.0 } else { 1.5 }})">
      if landing.said.is_stumble {
        <path class="mark" d="M0 -6l5 5l2 -2l-5 -5l5 -5l-2 -2l-5 5l-5 -5l-2 2l5 5l-5 5l2 2z"/>
      } else {
        <path class="mark" d="M0 -1l7 -7l-7 -7l-7 7z"/>
      }
    </g>
    if is_last { <LastWordLabel middle={span.middle()}/> }
    if landing.line_index < @next_index and not @is_shared {
      <g class="passed"><Letters platform={landing.platform}/></g>
    }
  </g>
}

// It's on whichever side of the mark has more room.
view LastWordLabel(middle: Int) {
  width = 290
  left = if middle < line_width / 2 { middle + 22 } else { middle - 22 - width }

  <text class="label" x={left} y="-9" textLength={width} lengthAdjust="spacingAndGlyphs">
    "RIVAL GOT NO FURTHER"
  </text>
}

view UnreadLine(index: Int) {
  <g class="line" class.next={index == @next_index} transform="translate(0 {line_y(index)})">
    for platform in playing.run.lines[index].platforms key platform.column {
      fits = can_continue(playing.run.bulletin.stage, platform.word.part)
      <g class="word" class.suggested={@is_coaching and index == @next_index and fits}>
        <Slab platform={platform}/><Letters platform={platform}/>
      </g>
    }
  </g>
}

// A word loses its slab once the cursor leaves it, since it can't be landed on again.
view ReadWord(landing: Landing) {
  live is_underfoot = @is_standing and landing.line_index == @next_index - 1

  <g
    class="read"
    class.underfoot={@is_underfoot}
    class.stumble={landing.said.is_stumble}
    transform="translate(0 {line_y(landing.line_index)})"
  >
    if @is_underfoot { <Slab platform={landing.platform}/> }
    <Letters platform={landing.platform}/>
  </g>
}

// A slab has square corners and no outline or glow, which would each blur where it ends.
view Slab(platform: Platform) {
  span = platform.span()

  <rect x={span.left} width={span.width()} height={slab_height}/>
}

// The letters are fitted to the platform, so it's as wide as they look in whatever font they get.
view Letters(platform: Platform) {
  span = platform.span()

  <text x={span.left} y="25" textLength={span.width()} lengthAdjust="spacingAndGlyphs">
    {platform.word.text}
  </text>
}

view Award(landing: Landing) {
  x = landing.platform.span().middle().clamp(40, line_width - 40)

  <text
    class="award"
    class.stumble={landing.said.is_stumble}
    x={x}
    y={line_y(landing.line_index) - 32}
  >
    if landing.said.is_stumble { "FASTER!" } else { "+{landing.viewers_won.with_commas()}" }
  </text>
}

view CursorFigure(figure: Cursor) {
  <g
    class="cursor"
    class.airborne={figure.footing is none}
    transform="translate({to_pixels(figure.x)} {to_pixels(figure.y)})"
  >
    <g class="figure">
      <rect
        x={-cursor.half_width}
        y={-cursor.height}
        width={2 * cursor.half_width}
        height={cursor.height}
      />
      <path d="M-2.5 -20v4M2.5 -20v4"/>
    </g>
  </g>
}
