// The cards that are shown while the chick is waiting to fly.
import ./game

pub view Title() {
  <section class="sheet see-through">
    <h1><span class="eagle">"Half Eagle,"</span>" "<span class="lion">"Half Lion"</span></h1>
    <p class="blurb">
      "You have an eagle's wings, a lion's hindquarters and no agreement between them."
    </p>
    <Controls/>
    <p class="prompt">"Hold " <kbd>"Space"</kbd> " or the screen to fly"</p>
  </section>
}

view Controls() {
  <dl class="controls">
    <div class="eagle">
      <dt>"Press"</dt><dd>"The wings flap once and lift your chest. Keep holding to glide."</dd>
    </div>
    <div class="lion">
      <dt>"Release"</dt>
      <dd>"The legs kick once. They swing your rump, or spring off any rock in reach."</dd>
    </div>
  </dl>
}

pub view Paused() {
  <section class="sheet see-through">
    <h1>"Paused"</h1>
    <Controls/>
    <p class="prompt">"Hold " <kbd>"Space"</kbd> " or the screen to fly on"</p>
  </section>
}
