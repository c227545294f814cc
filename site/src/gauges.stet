// The figures and the hint that go with a run.
import ./playing
import ./rules/grammar { Stage }
import ./rules/recording { Recording }
import ./rules/rivalry
import ./rules/scroll
import ./show

table wanted(stage: Stage) -> Str {
  :start                                  => "Start a story. Who’s it about?"
  :subject_due or :object_due             => "Who or what?"
  :subject_begun or :object_begun         => "A noun, or an adjective first"
  :subject_described or :object_described => "A noun, a name or another adjective"
  :verb_due                               => "A verb. What do they do?"
  :complete                               => "End the sentence, or keep it going"
}

live viewers = playing.run.ratings.viewers
live multiplier = playing.run.ratings.multiplier
live speed = F64(playing.run.scroll.speed) / F64(scroll.first_speed)
live stumbles = playing.run.bulletin.stumbles()

const no_figure = "–"

pub view Gauges() {
  <dl class="gauges">
    match show.programme {
      :solo => <RunFigures/>
      :challenge(rival) => {
        <RunFigures/>
        // The lead leaves out the lines that weren't reached, so it would be at odds with the
        // result.
        if show.phase != :off_air { <RivalFigures rival={rival}/> }
      }
      :invitation(rival) => <LinkFigures audience={rival.viewers.with_commas()}/>
      :words_only(_) => <LinkFigures audience={no_figure}/>
    }
  </dl>
}

// A figure that has a key is drawn afresh when that changes, which plays its animation.
view RunFigures() {
  <div><dt>"Viewers"</dt><dd>{@viewers.with_commas()}</dd></div>
  <div>
    <dt>"Streak"</dt><dd key={@multiplier} class.rising={@multiplier > 1}>"×{@multiplier}"</dd>
  </div>
  <div>
    <dt>"Speed"</dt><dd key={@stumbles} class.jolted={@stumbles > 0}>{@speed.to_fixed(1)}</dd>
  </div>
}

view LinkFigures(audience: Str) {
  <div><dt>"Viewers"</dt><dd>{audience}</dd></div>
  <div><dt>"Streak"</dt><dd>{no_figure}</dd></div>
  <div><dt>"Speed"</dt><dd>{no_figure}</dd></div>
}

view RivalFigures(rival: Recording) {
  live lead = rivalry.lead(playing.run, rival)

  <div class="to-beat"><dt>"To beat"</dt><dd>{rival.viewers.with_commas()}</dd></div>
  <div class="lead">
    <dt>"Your lead"</dt><dd class.ahead={@lead > 0} class.behind={@lead < 0}>{signed(@lead)}</dd>
  </div>
}

fn signed(lead: Int) -> Text {
  if lead == 0 { return "Level" }
  "{if lead > 0 { "+" } else { "−" }}{lead.abs().with_commas()}"
}

pub view Hint() {
  <p class="hint"><b>"Next"</b><span>{wanted(playing.run.bulletin.stage)}</span></p>
}
