// The Ice Carousel: a logic puzzle on a frozen lake whose middle turns.
import widgets/toasts
import widgets/tooltips
import ./state/keys
import ./state/save
import ./views/hours { Hours }
import ./views/masthead { Masthead }
import ./views/message { Message }
import ./views/stage { Stage }
import ./views/toolbar { Toolbar }

// A write that went round these could erase what a crash's restore was about to bring back.
claim never uses Storage.set except [save.change, save.report_damage]

view Page() {
  <div class="carousel dark" on.keydown={keys.press(event)}>
    <Masthead/>
    <main>
      <div class="stage"><Stage/></div>
      <Toolbar/>
      <aside>
        <Hours/>
        <Message/>
      </aside>
    </main>
    <toasts.ToastList/>
    <tooltips.Tooltips/>
  </div>
}
