// A card for each dish, with the morning's numbers.
import messages
import ../../src/sheets { Count, Sheet }
import ./dishes { DishPicture, dish_name }

pub view Counter(sheet: Sheet) {
  <div class="counter">
    for count in sheet.counts { <DishCard sheet={sheet} count={count}/> }
  </div>
}

view DishCard(sheet: Sheet, count: Count) {
  <section class="card" aria-label={dish_name(count.dish)} data-dish={count.dish.name}>
    <h2><DishPicture dish={count.dish}/>{dish_name(count.dish)}</h2>
    <dl>
      if sheet.stage is :planned {
        <Figure label={say(:to_cook)} number={count.cooked}/>
      } else {
        <Figure label={say(:cooked)} number={count.cooked}/>
        <Figure label={say(:collected)} number={count.collected}/>
        <Figure label={say(:spare)} number={count.spare}/>
      }
    </dl>
  </section>
}

view Figure(label: Str, number: Int) { <div><dt>{label}</dt><dd>"{number}"</dd></div> }

table Say   | text: Literal? {
  to_cook   | `To cook`
  cooked    | `Cooked`
  collected | `Collected`
  spare     | `Spare`
}

Say is translated
