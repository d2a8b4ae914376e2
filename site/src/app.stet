import widgets/toasts
import widgets/tooltips
import ./views/voices { Voices }
import ./speaker { BrowserSpeaker, Speaker }
import ./views/cave { Cave }
import ./views/counting { Counting }
import ./views/help
import ./views/nearby { Nearby }
import ./views/offer
import ./views/score { Score }
import ./views/songs { Songs }
import ./views/toolbar { Toolbar }
import ./views/transport { Transport }
import ./views/wide_search { WideSearch }

with Speaker = BrowserSpeaker {}

view Page() {
  <main class="dark" on.keydown={help.press(event)} on.pointerdown={offer.forget_press()}>
    <header class="masthead">
      <hgroup>
        <h1>"The Dragon Counts Aloud"</h1>
        <p>"A handful of coins on every beat. The piles sing, and every carry strikes a drum."</p>
      </hgroup>
      <Toolbar/>
    </header>
    <Songs/>
    <div class="workspace">
      <section class="stage" aria-label="The dragon's cave">
        <Cave/>
        <Transport/>
        <Score/>
      </section>
      <Counting/>
      <Nearby/>
      <WideSearch/>
      <Voices/>
    </div>
    <help.Help/>
    <tooltips.Tooltips/>
    <toasts.ToastList/>
  </main>
}
