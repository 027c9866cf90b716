import widgets/toasts
import widgets/tooltips
import ./views/breakpoints { Breakpoints }
import ./views/controls { Controls }
import ./views/handoff { Handoff }
import ./views/images { Images }
import ./views/outline { Outline }
import ./views/screen_table { ScreenTable }
import ./views/set_aside { SetAside }
import ./views/stage { Stage }
import ./views/toolbar { Toolbar }
import ./views/warning_list { WarningList }

view Page() {
  <div class="page" on.keydown={toolbar.hear_key(event)}>
    <header>
      <hgroup>
        <h1>"Cards at Every Width"</h1>
        <p>"Find where a product grid gains a column, and the few image sizes that waste least."</p>
      </hgroup>
      <Toolbar/>
    </header>
    <SetAside/>
    <Outline/>
    <main>
      <Stage/>
      <Controls class="controls"/>
      <WarningList/>
      <Breakpoints/>
      <Images/>
      <ScreenTable/>
      <Handoff/>
    </main>
    <toasts.ToastList/>
    <tooltips.Tooltips/>
  </div>
}
