import widgets/tooltips
import ./astrologer
import ./epilogue { Epilogue }
import ./game
import ./guidance { Plan }
import ./herald
import ./keys
import ./lookback { LookBack }
import ./masthead { Masthead }
import ./realm { Realm }
import ./parchments { ChronicleParchment, LawParchment, SuccessionParchment }
import ./tapestry { Tapestry }
import ./throne { Throne }

// Nothing but the one button makes a monarch abdicate. The forecast, the shown line and the
// astrologer work on copies.
claim never uses Realm.abdicate except [
  game.press,
  Realm.forecast,
  herald.shown_line,
  astrologer.find_plan,
]

claim never uses game.press except [Throne, keys.hear]

view Page() {
  <div class="page light" on.keydown={keys.hear(event)}>
    <Masthead/>
    <main>
      <div class="stage">
        <Tapestry/>
        if game.shows_plan { <Plan/> }
      </div>
      <Throne/>
    </main>
    <aside>
      <LawParchment/>
      <SuccessionParchment/>
      <ChronicleParchment/>
    </aside>
    if game.phase == :epilogue and game.current.outcome() is some(outcome) {
      <Epilogue outcome={outcome}/>
    }
    if game.is_looking_back { <LookBack/> }
    <tooltips.Tooltips delay={100ms}/>
  </div>
}
