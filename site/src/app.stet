import ./rules/departments { department }
import ./rules/trip { Trip }
import ./scene/scene { Scene }

view Page() {
  <main class="dark">
    <h1>"The Same Present Twice"</h1>
    <Scene shop={department(12)} trip={Trip(department(12).floor())} time={0.0}/>
  </main>
}
