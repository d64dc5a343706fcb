// The whole screen, while a flourish is being designed.
import ./bench { Bench }
import ./design { Design }
import ./designing { designing }
import ./desk { Room }
import ./draft { Plan }
import ./pad { Pad }
import ./report { DesignStatus }
import ./stage { Stand }
import ./tools { Toolbar }

pub view FreePage(blank: Design) {
  live work = designing(blank)
  live verdict = @work.cards.trial_verdict else @work.cards.verdict

  <Room
    current={none}
    title={blank.text()}
    lesson="Your own design. Drag the name to move it, and click the page to place a spot."
    on.use={@work.use(value)}
  >
    view stage() {
      <Stand>
        <Pad work={@work}>
          <Plan sheet={@work.sheet} seal={@verdict.flourish.end()} cards={@work.cards}/>
        </Pad>
        view footer() { <DesignStatus verdict={@work.cards.verdict} advice={@work.advice}/> }
      </Stand>
    }

    <Bench cards={@work.cards}/>
    <Toolbar
      can_undo={@work.history.can_undo()}
      can_redo={@work.history.can_redo()}
      can_clear={not @work.design.is_blank()}
      on.use={@work.use(value)}
    />
  </Room>
}
