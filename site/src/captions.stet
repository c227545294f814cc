// The station's graphics: the picture over her shoulder, the headline and the ticker.
import ./rules/bulletin { Bulletin, Story }

// The headline has room for about this many letters, so a longer story shows only its end.
const headline_letters = 56
const most_pictures = 3

fn latest_story(aired: Bulletin) -> Story { aired.stories().last() else Story {} }

pub view Inset(aired: Bulletin) {
  live pictures = latest_story(aired).last_pictures(most_pictures)

  <g class="inset" transform="translate(433 130)">
    <rect x="-143" y="-94" width="286" height="188" rx="8"/>
    if @pictures.is_empty() { <Globe/> }
    for i, picture in @pictures key picture {
      room = 260 / @pictures.size
      <g transform="translate({i * room + room / 2 - 130} 0)">
        <text font-size={min(120, room * 3 / 4)}>{picture}</text>
      </g>
    }
  </g>
}

view Globe() {
  <g class="globe">
    <circle r="66"/>
    <ellipse rx="32" ry="66"/>
    <path d="M-66 0h132M0 -66v132M-54 -38q54 18 108 0M-54 38q54 -18 108 0"/>
  </g>
}

pub view Headline(aired: Bulletin) {
  live story = latest_story(aired)
  live tail = @story.tail(headline_letters)

  <div class="lower-third">
    <b>
      if @story.said.is_empty() { "COMING UP" } else { "BREAKING NEWS" }
    </b>
    <p class="headline">
      if @story.said.is_empty() { "WHATEVER YOU LAND ON" }
      if @tail != @story { "… " }
      <Words story={@tail}/>
    </p>
  </div>
}

pub view Words(story: Story) {
  for i, said in story.said key i {
    if i > 0 { " " }
    if said.is_stumble { <mark>{said.word.text}</mark> } else { {said.word.text} }
  }
}

// The newest story comes first, and the crawl starts again for it.
pub view Ticker(aired: Bulletin) {
  live stories = aired.stories().filter(story => story.is_finished()).reversed()

  <div class="ticker" aria-hidden="true">
    if @stories.is_empty() {
      <p>"TELEPROMPTER “COMPLETELY UNDER CONTROL”, SAYS STATION"</p>
    } else {
      seconds = 6 + @stories.sum(story => story.said.size)
      <p key={@stories.size} class="crawl" style.animation-duration="{seconds}s">
        for i, story in @stories key i { <span><Words story={story}/></span> }
      </p>
    }
  </div>
}
