// The panel along the bottom, which describes the chosen crossing.
import widgets/tabs
import ./lookout

pub view Dock() {
  live site = lookout.chosen

  <tabs.Panel id="crossings" class="dock">
    <div class="about">
      <h2>{@site.title}</h2>
      <p class="advice">{@site.advice()}</p>
    </div>
  </tabs.Panel>
}
