// The whole screen, while a flourish is being designed.
import icons { Icon }
import ./bench { Bench }
import ./design { Design }
import ./designing { designing }
import ./desk { Room }
import ./draft { Ghost, Plan }
import ./nib_size { NibSize }
import ./pad { Pad }
import ./report { DesignStatus }
import ./signing { Signing }
import ./stage { SaveButton, Stand }
import ./tools { Toolbar }

pub view FreePage(blank: Design) {
  live work = designing(blank)

  <Room
    current={none}
    title={blank.text()}
    lesson="Your own design. Drag the name to move it, and click the page to place a spot."
    edits={@work.edits}
    cards={@work.cards}
  >
    view stage() { <DesignStage work={@work}/> }
    <Nibs chosen={@work.design.nib} on.choose={@work.choose_nib(value)}/>
    <Bench cards={@work.cards}/>
    view toolbar() {
      <Toolbar
        edits={@work.edits}
        can_clear={not @work.design.is_blank()}
        on.clear={@work.start_over()}
      />
    }
  </Room>
}

view Nibs(chosen: NibSize, on.choose: NibSize) {
  <div class="nibs">
    <h2 id="nibs-title">"Nib"</h2>
    <div class="segmented" role="group" aria-labelledby="nibs-title">
      for nib in NibSize.all {
        <button aria-pressed={nib == chosen} on.click={on.choose(nib)}>
          <span class="sample" style.height="{nib.width}px"></span>{nib.title}
        </button>
      }
    </div>
  </div>
}

view DesignStage(work: designing) {
  live seal = (work.cards.trial_verdict else work.cards.verdict).flourish.end()

  <Stand>
    <Pad work={work}>
      if work.drawings > 0 and work.can_draw and work.cards.trial_verdict is none {
        <Ghost cards={work.cards}/>
        <Signing key={work.drawings} puzzle={work.puzzle} verdict={work.cards.verdict}/>
      } else {
        <Plan puzzle={work.puzzle} seal={@seal} cards={work.cards}/>
      }
    </Pad>
    view footer() {
      <div class="note">
        <DesignStatus verdict={work.cards.verdict} advice={work.edits.advice}/>
      </div>
      <div class="actions">
        <button disabled={not work.can_draw} on.click={work.draw()}>
          <Icon name={icons.pen_tool}/>"Draw it"
        </button>
        <SaveButton
          name={work.puzzle.name}
          flourish={work.cards.verdict.flourish}
          disabled={not work.can_draw}
        />
        <button class="primary" on.click={work.set_puzzle()}>"Set as a puzzle"</button>
      </div>
    }
  </Stand>
}
