// The gauge that shows where the soap is, counts the dabs, and says what's going on.
import ./hints { Hint }
import ./tally { Phase, Tally }
import ./tray { Reading }

table remark(phase: Phase) -> Str {
  :clean     => "There's no soap yet, so the surface pulls evenly."
  :spreading => "Clean milk pulls harder than soapy milk, so off it goes!"
  :lingering => "The rush is over, but some soap is still loose."
  :caught    => "The fat has caught the soap. Dab it again!"
  :spent     => "The fat is full, so bursts fade. Pour a fresh dish."
}

const all_remarks: List<Text> = Phase.all.map(phase => Text(remark(phase)))

fn full_after(dabs: Size) -> Text { "Full after {dabs.with_noun("dab", "dabs")}" }

// A lone dish's gauge, which goes on a card with the buttons. With no dish to read, it stays at
// zero.
pub view LoneGauge(reading: Reading?) {
  tally = reading?.tally else Tally {}

  <div class="lone-gauge gauge">
    <Soap tally={tally}/>
    <Fat tally={tally}/>
    <Count dabs={reading?.dabs else 0} when_full={reading?.full_after}/>
  </div>
  <Remark tally={tally}/>
}

// Each dish of a pair has its own gauge next to it, under the name of its milk.
pub view Caption(reading: Reading) {
  <section class="caption gauge" data-card aria-label={reading.milk.label}>
    <header>
      <h2>{reading.milk.label}</h2>
      <Count dabs={reading.dabs} when_full={reading.full_after}/>
    </header>
    <Soap tally={reading.tally}/>
    <Fat tally={reading.tally}/>
    <Remark tally={reading.tally}/>
  </section>
}

view Soap(tally: Tally) {
  (surface, below, bound) = tally.percentages()

  <div class="soap">
    <h2>"Where's the soap?"</h2>
    <div class="bar" aria-hidden="true">
      <span class="surface" style.width="{surface}%"></span>
      <span class="below" style.width="{below}%"></span>
      <span class="bound" style.width="{bound}%"></span>
    </div>
    <dl>
      <div><dt><i class="surface"></i>"On top"</dt><dd>"{surface}%"</dd></div>
      <div><dt><i class="below"></i>"Underneath"</dt><dd>"{below}%"</dd></div>
      <div><dt><i class="bound"></i>"Caught by fat"</dt><dd>"{bound}%"</dd></div>
    </dl>
  </div>
}

view Fat(tally: Tally) {
  <label class="fat">
    <span>"Fat left"</span>
    <span class="number">"{tally.fat_left()}%"</span>
    <progress max="100" value={tally.fat_left()}></progress>
  </label>
}

view Count(dabs: Size, when_full: Size?) {
  <p class="count">
    <strong>"Dabs: {dabs}"</strong>
    if when_full is some(count) { <mark>{full_after(count)}</mark> }
  </p>
}

view Remark(tally: Tally) {
  <Hint all={all_remarks}><p role="status">{remark(tally.phase())}</p></Hint>
}
