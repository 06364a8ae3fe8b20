{
  "deps/extra/data_table/data_table.Say.table_ascending: {column}, ascending": "{column}, 오름차순",
  "deps/extra/data_table/data_table.Say.table_blank: (blank)": "(비어 있음)",
  "deps/extra/data_table/data_table.Say.table_clear_filters: Clear filters": "필터 지우기",
  "deps/extra/data_table/data_table.Say.table_clear_selection: Clear selection": "선택 해제",
  "deps/extra/data_table/data_table.Say.table_columns: Columns": "열",
  "deps/extra/data_table/data_table.Say.table_descending: {column}, descending": "{column}, 내림차순",
  "deps/extra/data_table/data_table.Say.table_filter: Filter by {column}": "{column} 필터",
  "deps/extra/data_table/data_table.Say.table_filter_in_use: Filter by {column} ({count, number})": "{column} 필터 ({count, number})",
  "deps/extra/data_table/data_table.Say.table_loading: Loading…": "불러오는 중…",
  "deps/extra/data_table/data_table.Say.table_no: No": "아니요",
  "deps/extra/data_table/data_table.Say.table_no_matches: No results": "결과가 없습니다",
  "deps/extra/data_table/data_table.Say.table_no_matches_hint: Try other words, or fewer filters.": "다른 말로 찾거나 필터를 줄여 보세요.",
  "deps/extra/data_table/data_table.Say.table_no_rows: Nothing here yet": "아직 아무것도 없습니다",
  "deps/extra/data_table/data_table.Say.table_number: {n, number}": "{n, number}",
  "deps/extra/data_table/data_table.Say.table_page_size: Rows per page": "한 쪽에 보일 줄 수",
  "deps/extra/data_table/data_table.Say.table_reset: Reset": "초기화",
  "deps/extra/data_table/data_table.Say.table_resize: Resize {column}": "{column} 너비 조절",
  "deps/extra/data_table/data_table.Say.table_search: Search": "검색",
  "deps/extra/data_table/data_table.Say.table_select_all: Select all {total, number}": "{total, number}개 모두 선택",
  "deps/extra/data_table/data_table.Say.table_select_page: Select all rows shown": "보이는 줄 모두 선택",
  "deps/extra/data_table/data_table.Say.table_select_row: Select {row}": "{row} 선택",
  "deps/extra/data_table/data_table.Say.table_selected: {count, number} of {total, number} selected": "{total, number}개 중 {count, number}개 선택됨",
  "deps/extra/data_table/data_table.Say.table_showing: {first, number}–{last, number} of {total, number}": "{total, number}개 중 {first, number}–{last, number}",
  "deps/extra/data_table/data_table.Say.table_sort: Sort by": "정렬",
  "deps/extra/data_table/data_table.Say.table_sort_rank: {column}, sort {rank, number}": "{column}, {rank, number}번째 정렬 기준",
  "deps/extra/data_table/data_table.Say.table_unsorted: Default order": "기본 순서",
  "deps/extra/data_table/data_table.Say.table_yes: Yes": "예",
  "deps/extra/data_table/pagination.Say.pagination_next: Next page": "다음 쪽",
  "deps/extra/data_table/pagination.Say.pagination_number: {page, number}": "{page, number}",
  "deps/extra/data_table/pagination.Say.pagination_page: Page {page, number}": "{page, number}쪽",
  "deps/extra/data_table/pagination.Say.pagination_pages: Pages": "쪽",
  "deps/extra/data_table/pagination.Say.pagination_previous: Previous page": "이전 쪽",
  "document: Breakfast After Dawn Prayer": "새벽기도 후 조식",
  "site/src/account_screen.Say.change: Change password": "비밀번호 바꾸기",
  "site/src/account_screen.Say.changed: Your password has been changed.": "비밀번호를 바꾸었습니다.",
  "site/src/account_screen.Say.current: Current password": "현재 비밀번호",
  "site/src/account_screen.Say.name: Your name": "이름",
  "site/src/account_screen.Say.name_hint: Volunteers look for this on their list. If someone shares your name, add your title or your small group.": "봉사자가 명단에서 이 이름을 찾습니다. 같은 이름이 있으면 직분이나 구역을 덧붙여 주세요.",
  "site/src/account_screen.Say.new: New password": "새 비밀번호",
  "site/src/account_screen.Say.password: Password": "비밀번호",
  "site/src/account_screen.Say.rename: Save my name": "이름 저장",
  "site/src/account_screen.Say.renamed: Your name is saved.": "이름을 저장했습니다.",
  "site/src/account_screen.Say.sign_out: Sign out": "로그아웃",
  "site/src/account_screen.Say.title: Your account": "내 계정",
  "site/src/app.Say.home: Go to my breakfast": "나의 조식으로 가기",
  "site/src/coming_up.Say.away_hint: We won't cook for you on these days, and they won't count as misses.": "이 기간에는 조식을 준비하지 않으며, 미수령으로 세지도 않습니다.",
  "site/src/coming_up.Say.away_on: Away: {days}": "못 오시는 날: {days}",
  "site/src/coming_up.Say.cancel: Cancel": "취소",
  "site/src/coming_up.Say.coming: I'll come": "갈게요",
  "site/src/coming_up.Say.going_away: Going away?": "며칠 못 오시나요?",
  "site/src/coming_up.Say.hint: Skip a day, and we won't cook it.": "건너뛰신 날은 준비하지 않습니다.",
  "site/src/coming_up.Say.household_hint: We won't cook for those who are going, and these days won't count as their misses.": "고르신 분의 조식은 이 기간에 준비하지 않으며, 미수령으로 세지도 않습니다.",
  "site/src/coming_up.Say.kitchen_closed: The kitchen is closed": "주방이 쉽니다",
  "site/src/coming_up.Say.nothing_cooked: Nothing is cooked for you": "준비된 조식이 없습니다",
  "site/src/coming_up.Say.nothing_for: Nothing is ordered for {name} for the next seven days.": "앞으로 일주일 동안 {name} 님은 신청하신 조식이 없습니다.",
  "site/src/coming_up.Say.nothing_for_them: Nothing is cooked for them": "준비된 조식이 없습니다",
  "site/src/coming_up.Say.nothing_ordered: You have nothing ordered for the next seven days.": "앞으로 일주일 동안 신청하신 조식이 없습니다.",
  "site/src/coming_up.Say.resting: Resting": "쉬는 중",
  "site/src/coming_up.Say.skip: Skip": "건너뛰기",
  "site/src/coming_up.Say.skip_days: Skip these days": "이 기간 건너뛰기",
  "site/src/coming_up.Say.skipped: You're away": "못 오시는 날",
  "site/src/coming_up.Say.they_come: They'll come": "갈게요",
  "site/src/coming_up.Say.they_skip: Away": "못 오시는 날",
  "site/src/coming_up.Say.title: The week ahead": "앞으로 일주일",
  "site/src/coming_up.Say.who: Who's going?": "어느 분이 못 오시나요?",
  "site/src/counter.Say.collected: Collected": "수령",
  "site/src/counter.Say.cooked: Cooked": "조리",
  "site/src/counter.Say.hand_out: Hand out a spare": "여분 나눠 드리기",
  "site/src/counter.Say.handed_out: Handed out": "나눔",
  "site/src/counter.Say.left_over: Left over": "남음",
  "site/src/counter.Say.one_fewer: One fewer": "하나 줄이기",
  "site/src/counter.Say.one_more: One more": "하나 늘리기",
  "site/src/counter.Say.pot: Adjust cooked": "조리 수량",
  "site/src/counter.Say.spare: Spare": "여분",
  "site/src/counter.Say.to_cook: To cook": "준비할 수량",
  "site/src/counter.Say.undo: Undo": "되돌리기",
  "site/src/days.Say.day: {weekday}, {date}": "{date} {weekday}",
  "site/src/days.Say.first: First day": "첫날",
  "site/src/days.Say.last: Last day": "마지막 날",
  "site/src/days.Say.span: {first} to {last}": "{first} ~ {last}",
  "site/src/dishes.Say.porridge: Rice porridge": "죽",
  "site/src/dishes.Say.rolls: Seaweed rolls": "김밥",
  "site/src/dishes.Say.to_porridge: Switch to porridge": "죽으로 바꾸기",
  "site/src/dishes.Say.to_rolls: Switch to rolls": "김밥으로 바꾸기",
  "site/src/door_screen.Say.come_again: Please join us another morning.": "다른 날 아침에 함께해 주세요.",
  "site/src/door_screen.Say.may_come_free: A portion shows here as soon as it comes free.": "여분이 생기면 바로 여기에 나옵니다.",
  "site/src/door_screen.Say.no_breakfast: No breakfast today": "오늘은 조식이 없습니다",
  "site/src/door_screen.Say.not_yet: Breakfast is at {at}": "조식은 {at}입니다",
  "site/src/door_screen.Say.over: Breakfast is over for today": "오늘 조식은 끝났습니다",
  "site/src/door_screen.Say.please_ask: Everyone is welcome. Just ask a volunteer at the counter.": "누구나 환영합니다. 배식대의 봉사자에게 말씀해 주세요.",
  "site/src/door_screen.Say.spare: {count, plural, =0 {Nothing is spare just now} one {# breakfast is spare} other {# breakfasts are spare}}": "{count, plural, =0 {지금은 여분이 없습니다} other {조식 #인분이 남아 있습니다}}",
  "site/src/door_screen.Say.spare_so_far: These are spare so far. More may come free once we're serving.": "지금까지 나온 여분입니다. 배식이 시작되면 더 나올 수 있습니다.",
  "site/src/door_screen.Say.title: Spare breakfasts": "남은 조식",
  "site/src/history_screen.Say.called_off: Called off": "취소됨",
  "site/src/history_screen.Say.collected: Collected": "수령",
  "site/src/history_screen.Say.day: Day": "날짜",
  "site/src/history_screen.Say.missed: Missed": "미수령",
  "site/src/history_screen.Say.summary: {count, plural, =0 {Each morning is listed here once it's closed.} one {Where the food went on the last morning.} other {Where the food went on the last # mornings.}}": "{count, plural, =0 {배식을 마감하면 여기에 기록됩니다.} other {최근 #번의 배식에서 음식이 어떻게 쓰였는지 보여 줍니다.}}",
  "site/src/history_screen.Say.title: Past mornings": "지난 배식",
  "site/src/home_screen.Say.no_record: Your breakfasts will be listed here.": "조식 기록이 여기에 나옵니다.",
  "site/src/home_screen.Say.no_record_of: {name}'s breakfasts will be listed here.": "{name} 님의 조식 기록이 여기에 나옵니다.",
  "site/src/home_screen.Say.record: Recent mornings": "최근 기록",
  "site/src/home_screen.Say.record_hint: Only you and the volunteers can see these.": "본인과 봉사자만 볼 수 있습니다.",
  "site/src/home_screen.Say.title: My breakfast": "나의 조식",
  "site/src/home_screen.Say.whose_days: Whose days to show": "일정과 기록을 볼 분",
  "site/src/household_card.Say.away: Away today": "오늘은 못 오시는 날",
  "site/src/household_card.Say.give_up_all: Give up all of today's": "오늘 조식 모두 양보하기",
  "site/src/household_card.Say.hint: Breakfast is at {at}. A portion that you give up doesn't count as a miss.": "조식은 {at}입니다. 양보하신 조식은 미수령으로 세지 않습니다.",
  "site/src/household_card.Say.no_order: No order for today": "오늘은 신청이 없습니다",
  "site/src/household_card.Say.resting: Resting": "쉬는 중",
  "site/src/household_card.Say.thanks_for_all: Thank you. Others can have them.": "감사합니다. 다른 분들이 드실 수 있습니다.",
  "site/src/household_card.Say.title: Your household's breakfast": "우리 가족의 오늘 조식",
  "site/src/household_card.Say.too_late: The kitchen had already made its count": "주방에서 이미 수량을 정했습니다",
  "site/src/household_screen.Say.actions: Actions": "관리",
  "site/src/household_screen.Say.add: Add this person": "가족 추가",
  "site/src/household_screen.Say.cancel: Cancel": "취소",
  "site/src/household_screen.Say.introduction: Order for up to eight people who come with you. They need no account, and each has their own order.": "함께 오시는 분을 여덟 명까지 추가해 대신 신청할 수 있습니다. 계정은 필요 없고, 신청은 한 분씩 따로 합니다.",
  "site/src/household_screen.Say.name: Their name": "이름",
  "site/src/household_screen.Say.new_name: Name of someone to add": "추가할 분의 이름",
  "site/src/household_screen.Say.nobody: You haven't added anyone.": "아직 추가하신 분이 없습니다.",
  "site/src/household_screen.Say.order: Their order": "신청 내용",
  "site/src/household_screen.Say.remove: Remove": "가족에서 빼기",
  "site/src/household_screen.Say.remove_answer: Remove them": "빼기",
  "site/src/household_screen.Say.remove_detail: We'll stop cooking for them, though a portion that's already being kept stays. Add their name again to bring them back with their order.": "앞으로는 조식을 준비하지 않지만, 이미 준비해 둔 조식은 그대로 남습니다. 같은 이름을 다시 추가하시면 신청 내용도 돌아옵니다.",
  "site/src/household_screen.Say.remove_question: Remove {name}?": "{name} 님을 가족에서 뺄까요?",
  "site/src/household_screen.Say.rename: Rename": "이름 바꾸기",
  "site/src/household_screen.Say.save: Save this name": "이름 저장",
  "site/src/household_screen.Say.title: My household": "우리 가족",
  "site/src/layout.Say.account: Your account": "내 계정",
  "site/src/layout.Say.app_name: Breakfast After Dawn Prayer": "새벽기도 후 조식",
  "site/src/layout.Say.breakfast: Breakfast": "조식",
  "site/src/layout.Say.history: History": "기록",
  "site/src/layout.Say.household: Household": "가족",
  "site/src/layout.Say.kitchen: Kitchen": "주방",
  "site/src/layout.Say.not_set_up: Give your church's name and time zone in Settings. For now, each day begins at midnight in {zone}.": "설정에서 교회 이름과 시간대를 정해 주세요. 지금은 {zone}의 자정에 하루가 시작됩니다.",
  "site/src/layout.Say.order: My order": "나의 신청",
  "site/src/layout.Say.orders: Orders": "신청",
  "site/src/layout.Say.people: People": "교우",
  "site/src/layout.Say.plan: Plan": "계획",
  "site/src/layout.Say.settings: Settings": "설정",
  "site/src/layout.Say.short_name: Dawn Breakfast": "새벽 조식",
  "site/src/layout.Say.sign_in_again: Sign in again": "다시 로그인",
  "site/src/layout.Say.spares: Spares": "여분",
  "site/src/layout.Say.today: Today": "오늘",
  "site/src/morning_screen.Say.call_off: Call off": "배식 취소",
  "site/src/morning_screen.Say.call_off_answer: Call it off": "배식 취소하기",
  "site/src/morning_screen.Say.call_off_detail: It counts as a day when the kitchen was closed, so nobody is marked as missed. This can't be undone.": "주방이 쉰 날로 보아 아무도 미수령으로 기록되지 않습니다. 되돌릴 수 없습니다.",
  "site/src/morning_screen.Say.call_off_question: Call off this morning?": "이날 배식을 취소할까요?",
  "site/src/morning_screen.Say.called_off: Called off. Nobody is marked as missed.": "배식을 취소했습니다. 아무도 미수령으로 기록되지 않습니다.",
  "site/src/morning_screen.Say.calling_off: Calling the morning off…": "배식을 취소하는 중입니다…",
  "site/src/morning_screen.Say.clear: Clear the counter": "배식대 정리",
  "site/src/morning_screen.Say.clear_answer: Clear it": "정리하기",
  "site/src/morning_screen.Say.clear_detail: Visitors will see that breakfast is over, and no more spares can be handed out.": "방문객 화면에 조식이 끝났다고 나오고, 여분을 더 나눠 드릴 수 없습니다.",
  "site/src/morning_screen.Say.clear_question: Put the leftovers away?": "남은 음식을 정리할까요?",
  "site/src/morning_screen.Say.cleared: This morning is over.": "이날 배식은 끝났습니다.",
  "site/src/morning_screen.Say.clearing: Clearing the counter…": "배식대를 정리하는 중입니다…",
  "site/src/morning_screen.Say.close: Close the morning": "배식 마감",
  "site/src/morning_screen.Say.close_answer: Close it": "마감하기",
  "site/src/morning_screen.Say.close_detail: {count, plural, =0 {Nobody is still waiting to collect.} one {{names} will be marked as missed, and that portion becomes spare.} other {{names} will be marked as missed, and those # portions become spare.}}": "{count, plural, =0 {아직 받아 가지 않은 분이 없습니다.} other {{names} 님이 미수령으로 기록되고, #인분이 여분이 됩니다.}}",
  "site/src/morning_screen.Say.close_question: Close this morning?": "배식을 마감할까요?",
  "site/src/morning_screen.Say.closed: Closed. What wasn't collected is spare.": "마감했습니다. 받아 가지 않은 조식은 여분이 됩니다.",
  "site/src/morning_screen.Say.closing: Closing the morning…": "배식을 마감하는 중입니다…",
  "site/src/morning_screen.Say.kitchen_closed: There's no breakfast on this day.": "이날은 조식이 없습니다.",
  "site/src/morning_screen.Say.left_open: This morning was left open. Check its ticks and close it, and then you can start today's.": "이날 배식이 마감되지 않았습니다. 체크를 확인하고 마감하시면 오늘 배식을 시작할 수 있습니다.",
  "site/src/morning_screen.Say.planned: Not started. The count follows the orders until the morning starts.": "시작 전입니다. 수량은 확정할 때까지 신청에 따라 바뀝니다.",
  "site/src/morning_screen.Say.serving: Being served. Tick people off as they collect.": "배식 중입니다. 받아 가시는 분을 체크해 주세요.",
  "site/src/morning_screen.Say.start: Start the morning": "수량 확정하고 시작",
  "site/src/morning_screen.Say.start_first: Not started. Press “Start the morning” before you cook. The count follows the orders until then.": "시작 전입니다. 조리하기 전에 “수량 확정하고 시작” 버튼을 눌러 주세요. 그때까지는 수량이 신청에 따라 바뀝니다.",
  "site/src/order_screen.Say.introduction: Choose the mornings when you come, and we'll cook for you every week. After three uncollected breakfasts in a row, your order rests until you resume it.": "오시는 요일을 고르시면 매주 준비해 드립니다. 세 번 연속 받아 가지 않으시면 다시 신청하실 때까지 신청이 쉽니다.",
  "site/src/order_screen.Say.not_served: There's no breakfast on this day for now. Your order will count if it starts again.": "지금은 이 요일에 조식이 없습니다. 다시 시작되면 신청하신 대로 준비합니다.",
  "site/src/order_screen.Say.note: Note for the kitchen": "주방에 남길 말",
  "site/src/order_screen.Say.note_hint: Such as “no sesame”. Only the volunteers see it.": "예: “깨는 빼 주세요”. 봉사자만 봅니다.",
  "site/src/order_screen.Say.nothing: None": "안 함",
  "site/src/order_screen.Say.save: Save my order": "신청 저장",
  "site/src/order_screen.Say.save_theirs: Save this order": "신청 저장",
  "site/src/order_screen.Say.saved: Your order is saved.": "신청을 저장했습니다.",
  "site/src/order_screen.Say.their_introduction: Choose the mornings when they come, and we'll cook for them every week. After three uncollected breakfasts in a row, their order rests until you resume it.": "이분이 오시는 요일을 고르시면 매주 준비해 드립니다. 세 번 연속 받아 가지 않으시면 다시 신청하실 때까지 이분의 신청이 쉽니다.",
  "site/src/order_screen.Say.their_title: {name}'s standing order": "{name} 님의 정기 신청",
  "site/src/order_screen.Say.title: My standing order": "나의 정기 신청",
  "site/src/orders_screen.Say.active: Active": "이용 중",
  "site/src/orders_screen.Say.days: Days": "요일",
  "site/src/orders_screen.Say.missed_on: Missed on": "미수령한 날",
  "site/src/orders_screen.Say.missing: Missed lately": "최근 미수령",
  "site/src/orders_screen.Say.name: Name": "이름",
  "site/src/orders_screen.Say.no_orders: Nobody has a standing order yet.": "아직 정기 신청을 한 분이 없습니다.",
  "site/src/orders_screen.Say.resting: Resting": "쉬는 중",
  "site/src/orders_screen.Say.state: Status": "상태",
  "site/src/orders_screen.Say.summary: {count, plural, one {# order} other {# orders}}, {resting} resting. Only its owner can resume one, so a phone call may be welcome.": "신청 {count}건 중 {resting}건이 쉬고 있습니다. 본인만 다시 신청할 수 있으니 안부 전화를 드려 보세요.",
  "site/src/orders_screen.Say.title: Standing orders": "정기 신청 명단",
  "site/src/outcomes.Say.called_off: Kitchen closed": "주방 휴무",
  "site/src/outcomes.Say.collected: Collected": "수령",
  "site/src/outcomes.Say.given_up: Given up": "양보",
  "site/src/outcomes.Say.missed: Missed": "미수령",
  "site/src/outcomes.Say.misses: {count, plural, one {Missed last time} other {Missed # in a row}}": "{count, plural, =1 {지난번 미수령} other {#번 연속 미수령}}",
  "site/src/outcomes.Say.resting: Resting": "쉬는 중",
  "site/src/outcomes.Say.waiting: Waiting": "대기",
  "site/src/people_screen.Say.actions: Actions": "관리",
  "site/src/people_screen.Say.disable: Disable": "계정 정지",
  "site/src/people_screen.Say.disabled: Disabled": "정지됨",
  "site/src/people_screen.Say.email: Email": "이메일",
  "site/src/people_screen.Say.enable: Enable": "정지 풀기",
  "site/src/people_screen.Say.hint: Disable someone who has left, and their order leaves the count.": "교회를 떠난 분의 계정을 정지하면 조리 인원에서도 빠집니다.",
  "site/src/people_screen.Say.invite: Invite": "초대하기",
  "site/src/people_screen.Say.invite_someone: Invite someone": "교우 초대",
  "site/src/people_screen.Say.invited: Invited": "초대함",
  "site/src/people_screen.Say.make: {role, select, volunteer {Make a volunteer} coordinator {Make a coordinator} other {Make a member}}": "{role, select, volunteer {봉사자로 바꾸기} coordinator {담당자로 바꾸기} other {교우로 바꾸기}}",
  "site/src/people_screen.Say.name: Name": "이름",
  "site/src/people_screen.Say.role: Role": "역할",
  "site/src/people_screen.Say.role_hint: Volunteers see who missed a morning. A coordinator can also demote or disable any other coordinator, including you.": "봉사자는 누가 받아 가지 않았는지 볼 수 있습니다. 담당자는 회원님을 포함한 다른 담당자의 역할을 바꾸거나 계정을 정지할 수도 있습니다.",
  "site/src/people_screen.Say.role_name: {role, select, volunteer {Volunteer} coordinator {Coordinator} other {Member}}": "{role, select, volunteer {봉사자} coordinator {담당자} other {교우}}",
  "site/src/people_screen.Say.sent: The invitation is on its way.": "초대 메일을 보내고 있습니다.",
  "site/src/people_screen.Say.their_email: Their email": "이메일",
  "site/src/people_screen.Say.their_name: Their name": "이름",
  "site/src/people_screen.Say.their_role: Their role": "역할",
  "site/src/people_screen.Say.title: People": "교우",
  "site/src/people_screen.Say.withdraw: Withdraw the invitation": "초대 취소",
  "site/src/plan_screen.Say.close_days: Close on these days": "이 기간 쉬기",
  "site/src/plan_screen.Say.close_kitchen: Close the kitchen": "주방 휴무 정하기",
  "site/src/plan_screen.Say.closed: Closed": "휴무",
  "site/src/plan_screen.Say.closing_hint: Nothing is cooked on these days, and nobody is marked as missed.": "이 기간에는 조리하지 않으며, 아무도 미수령으로 기록되지 않습니다.",
  "site/src/plan_screen.Say.closures: Closed days": "쉬는 날",
  "site/src/plan_screen.Say.day: Day": "날짜",
  "site/src/plan_screen.Say.hint: How much to cook, leaving out resting orders and those who are away.": "쉬는 신청과 못 오시는 분을 뺀 조리 수량입니다.",
  "site/src/plan_screen.Say.no_closures: No closures are planned.": "예정된 휴무가 없습니다.",
  "site/src/plan_screen.Say.reason: Reason, which visitors also see": "사유 (방문객에게도 보입니다)",
  "site/src/plan_screen.Say.reopen: Reopen": "휴무 취소",
  "site/src/plan_screen.Say.title: The next two weeks": "앞으로 2주",
  "site/src/plan_screen.Say.total: Total": "합계",
  "site/src/reset_screens.Say.back: Back": "뒤로",
  "site/src/reset_screens.Say.choose: Choose a password": "비밀번호 정하기",
  "site/src/reset_screens.Say.forgot: Forgot your password?": "비밀번호를 잊으셨나요?",
  "site/src/reset_screens.Say.is_set: Your password has been set.": "비밀번호를 정했습니다.",
  "site/src/reset_screens.Say.new_link: Get a new link": "링크 다시 받기",
  "site/src/reset_screens.Say.send: Send a link": "링크 보내기",
  "site/src/reset_screens.Say.sent: If that address has an account, a link is on its way. We send at most one every ten minutes. If your invitation has expired, ask to be invited again.": "그 주소로 된 계정이 있으면 링크를 보내 드립니다. 링크는 10분에 한 번만 보냅니다. 초대가 만료되었다면 다시 초대해 달라고 말씀해 주세요.",
  "site/src/reset_screens.Say.set: Set password": "비밀번호 저장",
  "site/src/reset_screens.Say.sign_in: Sign in with it": "새 비밀번호로 로그인",
  "site/src/resting.Say.resting: Your order is resting": "신청이 쉬고 있습니다",
  "site/src/resting.Say.resume: Resume my order": "다시 신청하기",
  "site/src/resting.Say.resume_theirs: Resume {name}'s order": "{name} 님 다시 신청하기",
  "site/src/resting.Say.resumed: Welcome back. We're cooking for you again.": "반갑습니다. 다시 준비해 드리겠습니다.",
  "site/src/resting.Say.their_warning: We missed {name} on {days}. {left, plural, one {After one more miss} other {After # more misses}} in a row, their order will rest. A portion that you give up doesn't count.": "{days}에 {name} 님을 뵙지 못했습니다. 연속으로 {left}번 더 받아 가지 않으시면 신청이 쉽니다. 양보하신 날은 세지 않습니다.",
  "site/src/resting.Say.theirs_resting: {name}'s order is resting": "{name} 님의 신청이 쉬고 있습니다",
  "site/src/resting.Say.theirs_resumed: We're cooking for {name} again.": "{name} 님의 조식을 다시 준비해 드리겠습니다.",
  "site/src/resting.Say.warning: We missed you on {days}. {left, plural, one {After one more miss} other {After # more misses}} in a row, your order will rest. A portion that you give up doesn't count.": "{days}에 뵙지 못했습니다. 연속으로 {left}번 더 받아 가지 않으시면 신청이 쉽니다. 양보하신 날은 세지 않습니다.",
  "site/src/resting.Say.why_resting: Your breakfast wasn't collected on {days}, so we've stopped cooking it. We'd love to see you again.": "{days}에 조식을 받아 가지 않으셔서 준비를 잠시 쉬고 있습니다. 다시 뵙기를 기다립니다.",
  "site/src/resting.Say.why_theirs_resting: Their breakfast wasn't collected on {days}, so we've stopped cooking it.": "{days}에 조식을 받아 가지 않으셔서 준비를 잠시 쉬고 있습니다.",
  "site/src/settings_screen.Say.name: Church's name": "교회 이름",
  "site/src/settings_screen.Say.save: Save settings": "설정 저장",
  "site/src/settings_screen.Say.saved: The settings are saved.": "설정을 저장했습니다.",
  "site/src/settings_screen.Say.serves_at: Breakfast is served at": "배식 시각",
  "site/src/settings_screen.Say.title: Settings": "설정",
  "site/src/settings_screen.Say.weekdays: Days with breakfast": "조식이 있는 요일",
  "site/src/settings_screen.Say.zone: Time zone": "시간대",
  "site/src/settings_screen.Say.zone_hint: Type a large city near you. Each day begins at midnight there.": "가까운 큰 도시를 영어로 입력하세요. 그곳의 자정에 하루가 시작됩니다.",
  "site/src/sign_in.Say.again: Sign in again": "다시 로그인",
  "site/src/sign_in.Say.as_visitor: Continue as a visitor": "방문객으로 계속하기",
  "site/src/sign_in.Say.code: Code": "인증 코드",
  "site/src/sign_in.Say.code_sent: We've emailed you a code.": "이메일로 인증 코드를 보냈습니다.",
  "site/src/sign_in.Say.create: Create an account": "계정 만들기",
  "site/src/sign_in.Say.ended: Your session has ended.": "로그인이 만료되었습니다.",
  "site/src/sign_in.Say.introduction: Sign in, and we'll cook for you on the mornings when you come.": "로그인하시면 오시는 날 아침마다 조식을 준비해 드립니다.",
  "site/src/sign_in.Say.join: Join": "가입하기",
  "site/src/sign_in.Say.name: Name": "이름",
  "site/src/sign_in.Say.sign_in: Sign in": "로그인",
  "site/src/sign_in.Say.uncertain: Your account may have been created. If you can't sign in, try again.": "계정이 만들어졌을 수 있습니다. 로그인이 안 되면 다시 해 보세요.",
  "site/src/sign_in.Say.welcome: Welcome": "어서 오세요",
  "site/src/standings.Say.kitchen_closed: The kitchen is closed today": "오늘은 주방이 쉽니다",
  "site/src/standings.Say.never_a_miss: That never counts as a miss.": "이런 날은 미수령으로 세지 않습니다.",
  "site/src/standings.Say.switch_hint: You can switch to the other dish while one is spare.": "다른 메뉴에 여분이 있으면 바꾸실 수 있습니다.",
  "site/src/tick_list.Say.hide: Hide the list": "명단 숨기기",
  "site/src/tick_list.Say.household: {member}'s household": "{member} 님 가족",
  "site/src/tick_list.Say.no_match: Nobody on the list has that name.": "명단에 그런 이름이 없습니다.",
  "site/src/tick_list.Say.no_orders: There are no orders for this morning.": "이날은 신청이 없습니다.",
  "site/src/tick_list.Say.orders: {count, plural, one {# order} other {# orders}}": "신청 {count}건",
  "site/src/tick_list.Say.search: Find a name": "이름 찾기",
  "site/src/tick_list.Say.show: Show the list": "명단 보기",
  "site/src/tick_list.Say.still_waiting: {count, plural, =0 {Nobody is waiting} other {# still to collect}}": "{count, plural, =0 {기다리는 분이 없습니다} other {#분이 아직 받지 않았습니다}}",
  "site/src/tick_list.Say.tick_all: Tick all": "모두 체크",
  "site/src/tick_list.Say.to_counter: Counts and spares": "수량과 여분",
  "site/src/tile.Say.not_coming: Not coming": "못 오심",
  "site/src/tile.Say.put_back: Put back": "되돌리기",
  "site/src/today_buttons.Say.coming: Coming after all": "오늘 갈게요",
  "site/src/today_buttons.Say.give_up: Give up": "양보하기",
  "site/src/today_buttons.Say.give_up_mine: Give up today's portion": "오늘 조식 양보하기",
  "site/src/today_buttons.Say.i_am_coming: I'm coming after all": "오늘 갈게요",
  "site/src/today_buttons.Say.see_spares: See what's spare": "여분 보기",
  "site/src/today_buttons.Say.set_my_order: Set my order": "조식 신청하기",
  "site/src/today_buttons.Say.set_order: Set an order": "신청하기",
  "site/src/today_buttons.Say.take_back: Take it back": "양보 취소",
  "site/src/today_buttons.Say.thanks: Thank you. Someone else can have it.": "감사합니다. 다른 분이 드실 수 있습니다.",
  "site/src/today_card.Say.ask_for_spare: If you've come anyway, there may be a spare portion.": "오셨다면 여분이 있을지도 모릅니다.",
  "site/src/today_card.Say.away: You're away today": "오늘은 못 오시는 날입니다",
  "site/src/today_card.Say.collected: Enjoy your breakfast": "맛있게 드세요",
  "site/src/today_card.Say.collected_detail: You've collected today's portion.": "오늘 조식을 받아 가셨습니다.",
  "site/src/today_card.Say.given_up: You gave up today's portion": "오늘 조식을 양보하셨습니다",
  "site/src/today_card.Say.missed: We missed you this morning": "오늘 아침에 뵙지 못했습니다",
  "site/src/today_card.Say.missed_detail: Your portion was offered to others. If you did collect it, tell a volunteer.": "준비한 조식은 여분으로 돌렸습니다. 받아 가셨다면 봉사자에게 말씀해 주세요.",
  "site/src/today_card.Say.no_order: You have no order for today": "오늘은 신청하신 조식이 없습니다",
  "site/src/today_card.Say.not_a_miss: It doesn't count as a miss. Thank you for letting us know.": "미수령으로 세지 않습니다. 알려 주셔서 감사합니다.",
  "site/src/today_card.Say.nothing_cooked: Nothing is cooked for you today": "오늘은 준비된 조식이 없습니다",
  "site/src/today_card.Say.ordered: You're in today's count. Breakfast is at {at}.": "오늘 수량에 들어 있습니다. 조식은 {at}입니다.",
  "site/src/today_card.Say.still_spare: It doesn't count as a miss. You can take it back while it's still spare.": "미수령으로 세지 않습니다. 아직 남아 있는 동안에는 양보를 취소하실 수 있습니다.",
  "site/src/today_card.Say.too_late: The kitchen had already made its count, but there may be a spare portion.": "주방에서 이미 수량을 정했지만, 여분이 있을지도 모릅니다.",
  "site/src/today_card.Say.waiting: It's being kept for you at the counter.": "배식대에 준비해 두었습니다.",
  "site/src/today_card.Say.welcome: Welcome to the table": "식탁에 오신 것을 환영합니다",
  "site/src/today_card.Say.welcome_detail: Tell us which mornings you come, and we'll have breakfast ready after prayer.": "오시는 요일을 알려 주시면 기도회 후에 조식을 준비해 두겠습니다.",
  "site/src/welcome.Say.full_screen: Show this on a screen of its own": "큰 화면으로 보기",
  "site/src/whose.Say.comes_with: with {member}": "{member} 님 가족",
  "text: (what you haven't saved will be lost)": "(저장하지 않은 내용은 사라집니다)",
  "text: A change made by the previous account may or may not have been saved.": "이전 계정의 변경 내용이 저장되었는지 알 수 없습니다.",
  "text: A change wasn't kept, because its item has been closed, replaced or removed.": "해당 항목이 닫히거나 바뀌거나 지워져서 변경 내용이 반영되지 않았습니다.",
  "text: A dish has just been switched. Check it, and then tick again.": "방금 메뉴가 바뀌었습니다. 확인하신 뒤 다시 체크해 주세요.",
  "text: A later morning has already been started.": "더 나중 날짜의 배식이 이미 시작되었습니다.",
  "text: A new version is ready.": "새 버전이 준비되었습니다.",
  "text: A password has to be 1 to 4,096 bytes.": "비밀번호는 1바이트에서 4,096바이트 사이여야 합니다.",
  "text: A service that this site needs isn't available. Please try again.": "필요한 서비스를 지금 쓸 수 없습니다. 다시 해 주세요.",
  "text: Cancel": "취소",
  "text: Choose a time zone from the list.": "목록에서 시간대를 골라 주세요.",
  "text: Choose at least one day.": "요일을 하나 이상 골라 주세요.",
  "text: Choose days within the coming year.": "앞으로 1년 안의 날짜를 골라 주세요.",
  "text: Choose one of the options.": "항목 중 하나를 골라 주세요.",
  "text: Choose who's going.": "못 오시는 분을 골라 주세요.",
  "text: Close the earlier morning first.": "지난 배식을 먼저 마감해 주세요.",
  "text: Dismiss": "닫기",
  "text: Done": "완료",
  "text: Enter a date.": "날짜를 입력해 주세요.",
  "text: Enter a name of up to 100 characters.": "이름을 100자 이내로 입력해 주세요.",
  "text: Enter a name of up to 60 characters.": "이름을 60자 이내로 입력해 주세요.",
  "text: Enter a number from 1 to 7.": "1부터 7까지의 수를 입력해 주세요.",
  "text: Enter a time.": "시각을 입력해 주세요.",
  "text: Enter a whole number.": "정수를 입력해 주세요.",
  "text: Enter the year in full.": "연도를 네 자리로 입력해 주세요.",
  "text: It will keep trying.": "계속 시도합니다.",
  "text: Keep mine": "내 것으로 하기",
  "text: Keep the note to 80 characters.": "남길 말은 80자 이내로 써 주세요.",
  "text: Keep the reason to 60 characters.": "사유는 60자 이내로 써 주세요.",
  "text: No matches": "맞는 항목이 없습니다",
  "text: No portion was cooked for that day.": "그날 준비된 조식이 없습니다.",
  "text: None of that dish has been handed out.": "그 메뉴는 아직 나눠 드린 것이 없습니다.",
  "text: Notifications": "알림",
  "text: OK": "확인",
  "text: Only the latest morning's list can be changed.": "가장 최근 배식의 명단만 고칠 수 있습니다.",
  "text: Only today's morning can be started.": "오늘 배식만 시작할 수 있습니다.",
  "text: Part of it may have been done, so please check.": "일부는 처리되었을 수 있으니 확인해 주세요.",
  "text: Part of this form may not have loaded. Continue anyway?": "양식의 일부를 불러오지 못했을 수 있습니다. 계속할까요?",
  "text: Please sign in.": "로그인해 주세요.",
  "text: Reload": "새로 고침",
  "text: Sign in again first.": "먼저 다시 로그인해 주세요.",
  "text: Signing out. Please keep this page open while your changes are sent.": "로그아웃하는 중입니다. 변경 내용을 보내는 동안 화면을 열어 두세요.",
  "text: Some changes haven't been saved. Sign out anyway?": "저장되지 않은 내용이 있습니다. 그래도 로그아웃할까요?",
  "text: Some of what you typed was missed while the form was busy. Please check the form before you send it.": "처리하는 동안 입력하신 내용 일부가 빠졌습니다. 보내기 전에 확인해 주세요.",
  "text: Someone in your household already has that name.": "가족 중에 이미 같은 이름이 있습니다.",
  "text: Someone you removed has that name. Choose another, or add them again.": "가족에서 뺀 분 중에 같은 이름이 있습니다. 다른 이름을 쓰시거나 그분을 다시 추가해 주세요.",
  "text: Something wasn't saved, because you were being signed in or out. Please try again.": "로그인 또는 로그아웃 중이어서 저장하지 못한 것이 있습니다. 다시 해 주세요.",
  "text: Something went wrong.": "문제가 생겼습니다.",
  "text: Start from tomorrow. For today, give up your portion instead.": "내일부터 고를 수 있습니다. 오늘 조식은 양보해 주세요.",
  "text: Suggestions": "추천",
  "text: That account has been disabled.": "정지된 계정입니다.",
  "text: That account may be in use, so it can't be withdrawn.": "이미 사용 중인 계정일 수 있어 초대를 취소할 수 없습니다.",
  "text: That account needs a code to sign in, and this page can't take one.": "이 계정은 로그인에 코드가 필요하지만 이 화면에서는 입력할 수 없습니다.",
  "text: That can't be changed now that the morning is over.": "배식이 끝나서 이제는 바꿀 수 없습니다.",
  "text: That changed just as you pressed it, so nothing was done. Please check it and press again.": "누르시는 순간 내용이 바뀌어 처리하지 않았습니다. 확인하고 다시 눌러 주세요.",
  "text: That code is wrong or has expired.": "코드가 틀렸거나 만료되었습니다.",
  "text: That could be two numbers. Write {whole} or {decimal}.": "두 가지 수로 읽힐 수 있습니다. {whole} 또는 {decimal}처럼 써 주세요.",
  "text: That day has already passed.": "이미 지난 날짜입니다.",
  "text: That didn't get through, and wasn't saved. Please try again.": "전달되지 않아 저장하지 못했습니다. 다시 해 주세요.",
  "text: That didn't go through, because this has changed since you saw it. Please check it and try again.": "보신 뒤에 내용이 바뀌어 처리하지 못했습니다. 확인하고 다시 해 주세요.",
  "text: That email address already has an account. If it's yours, sign in.": "이미 가입된 이메일 주소입니다. 본인 주소라면 로그인해 주세요.",
  "text: That isn't a valid email address.": "올바른 이메일 주소가 아닙니다.",
  "text: That isn't a valid name or email address.": "올바른 이름이나 이메일 주소가 아닙니다.",
  "text: That isn't today's breakfast any more.": "오늘 조식이 아닙니다. 날짜가 바뀌었습니다.",
  "text: That isn't your current password.": "현재 비밀번호가 맞지 않습니다.",
  "text: That isn't your password.": "비밀번호가 맞지 않습니다.",
  "text: That morning has already been closed.": "이미 마감한 배식입니다.",
  "text: That morning has already been started.": "이미 시작한 배식입니다.",
  "text: That morning hasn't been started.": "아직 시작하지 않은 배식입니다.",
  "text: That morning is still being served.": "아직 배식 중입니다.",
  "text: That morning was called off.": "취소된 배식입니다.",
  "text: That morning's food isn't on the counter.": "그날 음식은 배식대에 없습니다.",
  "text: That name or email address already has an account.": "이미 가입된 이름이나 이메일 주소입니다.",
  "text: That name or email address already has an account. If it's yours, sign in.": "이미 가입된 이름이나 이메일 주소입니다. 본인 것이라면 로그인해 주세요.",
  "text: That order is resting, so its owner has to resume it first.": "쉬고 있는 신청이어서 본인이 먼저 다시 신청해야 합니다.",
  "text: That password is too common.": "너무 흔한 비밀번호입니다.",
  "text: That person has been removed from your household.": "가족에서 뺀 분입니다.",
  "text: That portion has already been collected.": "이미 받아 가신 조식입니다.",
  "text: That portion has already been given up.": "이미 양보한 조식입니다.",
  "text: That portion has already gone to someone else.": "그 조식은 이미 다른 분께 나갔습니다.",
  "text: That portion has already gone to someone else. If they did collect it, add one to what was cooked first.": "그 조식은 이미 다른 분께 나갔습니다. 본인이 받아 가신 것이 맞다면 먼저 조리 수량을 하나 늘려 주세요.",
  "text: That portion is already that dish.": "이미 그 메뉴로 준비되어 있습니다.",
  "text: That portion is already waiting to be collected.": "그 조식은 이미 수령을 기다리고 있습니다.",
  "text: That was saved, but the server's reply was lost. Please reload the page.": "저장했지만 서버의 응답을 받지 못했습니다. 화면을 새로 고쳐 주세요.",
  "text: That was saved, but this page couldn't be brought up to date. {reason}": "저장했지만 화면을 새로 고치지 못했습니다. {reason}",
  "text: That was saved, but this page is out of date. Please reload it.": "저장했지만 오래된 화면입니다. 새로 고쳐 주세요.",
  "text: That was the same as your earlier try, so it's been saved only once.": "앞서 하신 것과 같아서 한 번만 저장했습니다.",
  "text: That wasn't saved, because the server can't be reached. Please try again.": "서버에 연결할 수 없어 저장하지 못했습니다. 다시 해 주세요.",
  "text: That wasn't saved, because this has changed since you opened it. Please check it and try again.": "화면을 여신 뒤 내용이 바뀌어 저장하지 못했습니다. 확인하고 다시 해 주세요.",
  "text: The change that this page was checking on was saved after all.": "확인 중이던 변경 내용이 저장되었습니다.",
  "text: The form was busy, so it didn't take what you typed: “{text}”": "처리 중이어서 입력하신 내용을 받지 못했습니다: “{text}”",
  "text: The form was busy, so your last press didn't count.": "처리 중이어서 마지막으로 누르신 것은 반영되지 않았습니다.",
  "text: The kitchen is closed that day.": "그날은 주방이 쉽니다.",
  "text: The last day can't be before the first.": "마지막 날이 첫날보다 앞설 수 없습니다.",
  "text: The list has just changed. Look it over, and then close the morning.": "방금 명단이 바뀌었습니다. 확인하신 뒤 마감해 주세요.",
  "text: The password can't be the name that you sign in with.": "로그인할 때 쓰는 이름은 비밀번호로 쓸 수 없습니다.",
  "text: The password is too long. It can be at most {count} bytes.": "비밀번호가 너무 깁니다. {count}바이트까지 쓸 수 있습니다.",
  "text: The password is too long. It can have at most {count} characters.": "비밀번호가 너무 깁니다. {count}자까지 쓸 수 있습니다.",
  "text: The password is too short. It needs at least {count} characters.": "비밀번호가 너무 짧습니다. {count}자 이상이어야 합니다.",
  "text: The server can't be reached. Please try again.": "서버에 연결할 수 없습니다. 다시 해 주세요.",
  "text: The server didn't answer. Please try again.": "서버가 응답하지 않았습니다. 다시 해 주세요.",
  "text: The server isn't answering, so your change may not have been saved. This page will keep checking.": "서버가 응답하지 않아 저장되지 않았을 수 있습니다. 계속 확인하겠습니다.",
  "text: The server refused that.": "서버가 요청을 거절했습니다.",
  "text: The server refused to sign you out, so you may still be signed in.": "서버가 로그아웃을 거절하여 아직 로그인되어 있을 수 있습니다.",
  "text: There are no spares of that dish left.": "그 메뉴는 여분이 남아 있지 않습니다.",
  "text: There have been too many attempts. Try again later.": "시도가 너무 많았습니다. 잠시 뒤에 다시 해 주세요.",
  "text: There have been too many tries. Please wait a while, and try again.": "시도가 너무 많았습니다. 잠시 뒤에 다시 해 주세요.",
  "text: There's nothing at this address.": "이 주소에는 아무것도 없습니다.",
  "text: There's nothing here.": "찾을 수 없습니다.",
  "text: This browser is too old for this page, so parts of it may not work.": "브라우저가 오래되어 일부 기능이 작동하지 않을 수 있습니다.",
  "text: This changed to “{text}” while you were editing.": "고치시는 동안 “{text}”(으)로 바뀌었습니다.",
  "text: This changed while you were editing.": "고치시는 동안 내용이 바뀌었습니다.",
  "text: This form hasn't finished loading. Please try again.": "양식을 아직 불러오는 중입니다. 다시 해 주세요.",
  "text: This is required.": "꼭 입력해 주세요.",
  "text: This isn't valid.": "올바르지 않습니다.",
  "text: This link has been used or has expired.": "이미 사용했거나 만료된 링크입니다.",
  "text: This may or may not have been saved. Please check.": "저장되었는지 알 수 없습니다. 확인해 주세요.",
  "text: This morning is over, so it's too late to change that.": "배식이 끝나서 이제는 바꿀 수 없습니다.",
  "text: This needs exactly 7.": "정확히 7개가 필요합니다.",
  "text: This page changed as it loaded, so nothing was done. Please try again.": "불러오는 동안 화면이 바뀌어 아무것도 처리하지 않았습니다. 다시 해 주세요.",
  "text: This page changed before you could answer “{text}”": "“{text}”에 답하시기 전에 화면이 바뀌었습니다",
  "text: This page couldn't be brought up to date. It will keep trying.": "화면을 새로 고치지 못했습니다. 계속 시도합니다.",
  "text: This page did not load fully.": "화면을 다 불러오지 못했습니다.",
  "text: This page has changed, and your text may not have been saved. You had typed: “{text}”": "화면이 바뀌어 입력하신 내용이 저장되지 않았을 수 있습니다. 입력하신 내용: “{text}”",
  "text: This page is out of date. Please reload it.": "오래된 화면입니다. 새로 고쳐 주세요.",
  "text: This site can't send email yet.": "아직 이메일을 보낼 수 없습니다.",
  "text: This site has no room to save that. Please try again later.": "저장할 공간이 없습니다. 나중에 다시 해 주세요.",
  "text: Those details don't match an account.": "입력하신 정보와 맞는 계정이 없습니다.",
  "text: Today's morning has been started. Call it off on its own screen instead.": "오늘 배식은 이미 시작했습니다. 오늘 화면에서 배식을 취소해 주세요.",
  "text: Use theirs": "바뀐 것으로 하기",
  "text: Waiting for the server. Please keep this page open.": "서버를 기다리고 있습니다. 화면을 열어 두세요.",
  "text: What was cooked can only be corrected until the next morning starts.": "조리 수량은 다음 배식을 시작하기 전까지만 고칠 수 있습니다.",
  "text: What you had typed here has been put back.": "입력하시던 내용을 되살렸습니다.",
  "text: You aren't allowed to do that.": "권한이 없습니다.",
  "text: You can add up to eight people.": "가족은 여덟 명까지 추가할 수 있습니다.",
  "text: You don't have enough storage left for that.": "저장 공간이 부족합니다.",
  "text: You don't have permission to do that.": "권한이 없습니다.",
  "text: You have no portion to give up today.": "오늘은 양보할 조식이 없습니다.",
  "text: You need an invitation to join.": "초대를 받아야 가입할 수 있습니다.",
  "text: You sign in with your organization's account, so you can't add another way to sign in.": "소속 기관의 계정으로 로그인하므로 다른 로그인 방법을 추가할 수 없습니다.",
  "text: You're signed in now. Please try again.": "이제 로그인되었습니다. 다시 해 주세요.",
  "text: You're signed out on this device. Waiting for the server.": "이 기기에서는 로그아웃되었습니다. 서버를 기다리고 있습니다.",
  "text: You've already been invited. To choose a password, open the link in your invitation. If that's lost or has expired, ask to be invited again.": "이미 초대를 받으셨습니다. 초대 메일의 링크에서 비밀번호를 정해 주세요. 링크를 잃어버렸거나 만료되었다면 다시 초대해 달라고 말씀해 주세요.",
  "text: Your account has been created. Please sign in.": "계정을 만들었습니다. 로그인해 주세요.",
  "text: Your earlier try may have been saved, so this one wasn't sent. Please check, and try again if you still need to.": "앞서 하신 것이 저장되었을 수 있어 이번에는 보내지 않았습니다. 확인하고 필요하면 다시 해 주세요.",
  "text: Your earlier try was saved, so this one wasn't sent. Please check.": "앞서 하신 것이 저장되어 이번에는 보내지 않았습니다. 확인해 주세요.",
  "text: Your last change may not have been saved before you left. Please check.": "나가시기 전의 마지막 변경이 저장되지 않았을 수 있습니다. 확인해 주세요.",
  "text: Your last change wasn't saved before you left.": "나가시기 전의 마지막 변경이 저장되지 않았습니다.",
  "text: Your order isn't resting.": "신청이 쉬고 있지 않습니다.",
  "text: {reason} An earlier try may have been saved, so please check.": "{reason} 앞서 하신 것이 저장되었을 수 있으니 확인해 주세요."
}
