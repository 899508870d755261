import ./picture { Beast }
import ./shapes { view_box }
import ./skeleton { Figure }
import ./stock

var figure = Figure.at_rest(stock.hydra_from(1))

view Page() {
  <main>
    <h1>"The Hydra Pen"</h1>
    <svg id="paper" viewBox={view_box(@figure.bounds().padded(120.0))} height="700">
      <Beast name="paper" body={@figure.body} bones={@figure.bones} limbs={@figure.limbs}/>
    </svg>
  </main>
}
