// The six customers of a rush, each with their order.
import ./paint/pastry { crust_at }
import ./play
import ./portrait { Portrait }
import ./rules/customer { customer_for, mood_of, seconds_left }
import ./rules/game { dozen }
import ./rules/order { Order, order_count, order_size, shade_of }
import ./rules/rush { Rush, earnings, is_with }

pub view Orders(rush: Rush) {
  <ol class="orders" aria-label="Orders">
    for order in 0..order_count { <Card rush={rush} order={order}/> }
  </ol>
}

view Card(rush: Rush, order: Order) {
  live shade = shade_of(rush.number, order)
  live mood = mood_of(rush, order, play.game.ticks, play.game.is_over())
  live seconds = seconds_left(order, play.game.ticks)
  live received = List.filled_by(dozen, i => i).filter(i => is_with(rush.fates[i], order))

  <li class="{@mood.name}">
    <Portrait customer={customer_for(order)} mood={@mood}/>
    <span class="name">"{order + 1}. {customer_for(order).called}"</span>
    <span class="shade {@shade.name}" style.background-color={crust_at(@shade.percent)}>
      "{@shade.label} {@shade.percent}"
    </span>
    <b class="clock">
      match @mood {
        :waiting => "{@seconds}s"
        :fretting => "{@seconds}s!"
        :served => "Served"
        :gone => "Gone"
      }
    </b>
    <span class="plates">
      for plate in 0..order_size {
        if @received.get(plate) is some(index) {
          <Received index={index} points={earnings(rush.fates[index])}/>
        } else {
          <span class="plate"><i></i></span>
        }
      }
    </span>
  </li>
}

view Received(index: Int, points: Int) {
  live percent = play.game.rings[index].doughnut.percent(:first)

  <span class="plate received" role="img" aria-label="Number {index + 1}, for {points} points">
    <i style.border-color={crust_at(@percent)}></i>
    {points}
  </span>
}
