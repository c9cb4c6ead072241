import ./album
import ./scene/scene { Scene }

view Page() {
  <main class="sampler">
    for i in 0..48 { <Scene photo={album.library.photos[i * 121]}/> }
  </main>
}
