// The whole screen, while a flourish is being designed.
import ./bench { Bench }
import ./design { Design }
import ./designing { designing }
import ./desk { Room }
import ./draft { Plan }
import ./paper { Paper }
import ./report { DesignStatus }
import ./stage { Stand }
import ./tools { Toolbar }

pub view FreePage(blank: Design) {
  live work = designing(blank)
  live verdict = @work.cards.trial_verdict else @work.cards.verdict

  <Room
    current={none}
    title={blank.text()}
    lesson="Your own design. Drag the name to move it, and click the page to place a spot."
    on.use={@work.use(value)}
  >
    view stage() {
      <Stand>
        <Paper name={@work.sheet.name} label="The name {blank.text()}, with its flourish">
          <Plan sheet={@work.sheet} seal={@verdict.flourish.end()} cards={@work.cards}/>
        </Paper>
        view footer() { <DesignStatus verdict={@work.cards.verdict}/> }
      </Stand>
    }

    <Bench cards={@work.cards}/>
    <Toolbar
      can_undo={@work.history.can_undo()}
      can_redo={@work.history.can_redo()}
      can_clear={not @work.design.is_blank()}
      on.use={@work.use(value)}
    />
  </Room>
}
