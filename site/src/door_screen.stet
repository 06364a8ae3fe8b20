// How many portions are spare, for a tablet at the door or a visitor's phone.
import icons { Icon }
import locale
import messages
import ../../src/door { Board }
import ./dishes { DishPicture, dish_name }
import ./language { LanguageLink }
import ./layout { Layout }

view DoorScreen() at "/spare" in Layout {
  live board = await Server.door.board()

  task live { await Server.follow_changes() }

  <title>{say(:title)}</title>
  <div class="dawn door">
    <header>
      <a href="/"><Icon name={icons.house}/>{@board.church.name}</a>
      <span>{locale.date(@board.day, :full)}</span>
      <LanguageLink/>
    </header>
    <main><SpareBoard board={@board}/></main>
  </div>
}

pub view SpareBoard(board: Board) {
  <div class="board" role="status">
    <h1>{headline(board)}</h1>
    if not board.notice.is_blank() { <p><strong>{board.notice}</strong></p> }
    if not board.by_dish.is_empty() {
      <ul>
        for spare in board.by_dish {
          <li class.none-left={spare.count == 0}>
            <DishPicture dish={spare.dish}/>
            <strong>"{spare.count}"</strong>
            <span>{dish_name(spare.dish)}</span>
          </li>
        }
      </ul>
    }
    <p>{advice(board)}</p>
  </div>
}

fn headline(board: Board) -> Text {
  match board.service {
    :no_breakfast => say(:no_breakfast)
    :not_yet => say(:not_yet(locale.time(board.church.serves_at)))
    :open => say(:spare(board.spare))
    :over => say(:over)
  }
}

fn advice(board: Board) -> Text {
  match board.service {
    :not_yet => say(:spare_so_far)
    :open => if board.spare > 0 { say(:please_ask) } else { say(:may_come_free) }
    :no_breakfast | :over => say(:come_again)
  }
}

table Say           | text: Literal? {
  title             | `Spare breakfasts`
  no_breakfast      | `No breakfast today`
  not_yet(at: Text) | `Breakfast is at {at}`
  spare(count: Int) | `{count, plural, =0 {Nothing is spare just now} one {# breakfast is spare} other {# breakfasts are spare}}`
  over              | `Breakfast is over for today`
  spare_so_far      | `These are spare so far. More may come free once we're serving.`
  please_ask        | `Everyone is welcome. Just ask a volunteer at the counter.`
  may_come_free     | `A portion shows here as soon as it comes free.`
  come_again        | `Please join us another morning.`
}

Say is translated
