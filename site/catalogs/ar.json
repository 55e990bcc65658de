{
  "deps/extra/data_table/data_table.Say.table_ascending: {column}, ascending": "{column}، تصاعديًا",
  "deps/extra/data_table/data_table.Say.table_blank: (blank)": "(فارغ)",
  "deps/extra/data_table/data_table.Say.table_clear_filters: Clear filters": "مسح التصفية",
  "deps/extra/data_table/data_table.Say.table_clear_selection: Clear selection": "إلغاء التحديد",
  "deps/extra/data_table/data_table.Say.table_columns: Columns": "الأعمدة",
  "deps/extra/data_table/data_table.Say.table_descending: {column}, descending": "{column}، تنازليًا",
  "deps/extra/data_table/data_table.Say.table_filter: Filter by {column}": "تصفية حسب {column}",
  "deps/extra/data_table/data_table.Say.table_filter_in_use: Filter by {column} ({count, number})": "تصفية حسب {column} ({count, number})",
  "deps/extra/data_table/data_table.Say.table_loading: Loading…": "جارٍ التحميل…",
  "deps/extra/data_table/data_table.Say.table_no: No": "لا",
  "deps/extra/data_table/data_table.Say.table_no_matches: No results": "لا توجد نتائج",
  "deps/extra/data_table/data_table.Say.table_no_matches_hint: Try other words, or fewer filters.": "جرّب كلمات أخرى، أو قلّل التصفية.",
  "deps/extra/data_table/data_table.Say.table_no_rows: Nothing here yet": "لا شيء هنا بعد",
  "deps/extra/data_table/data_table.Say.table_number: {n, number}": "{n, number}",
  "deps/extra/data_table/data_table.Say.table_page_size: Rows per page": "صفوف في الصفحة",
  "deps/extra/data_table/data_table.Say.table_reset: Reset": "إعادة الضبط",
  "deps/extra/data_table/data_table.Say.table_resize: Resize {column}": "تغيير عرض {column}",
  "deps/extra/data_table/data_table.Say.table_search: Search": "بحث",
  "deps/extra/data_table/data_table.Say.table_select_all: Select all {total, number}": "تحديد الكل ({total, number})",
  "deps/extra/data_table/data_table.Say.table_select_page: Select all rows shown": "تحديد كل الصفوف الظاهرة",
  "deps/extra/data_table/data_table.Say.table_select_row: Select {row}": "تحديد {row}",
  "deps/extra/data_table/data_table.Say.table_selected: {count, number} of {total, number} selected": "تم تحديد {count, number} من {total, number}",
  "deps/extra/data_table/data_table.Say.table_showing: {first, number}–{last, number} of {total, number}": "{first, number}–{last, number} من {total, number}",
  "deps/extra/data_table/data_table.Say.table_sort: Sort by": "ترتيب حسب",
  "deps/extra/data_table/data_table.Say.table_sort_rank: {column}, sort {rank, number}": "{column}، الترتيب {rank, number}",
  "deps/extra/data_table/data_table.Say.table_unsorted: Default order": "الترتيب المعتاد",
  "deps/extra/data_table/data_table.Say.table_yes: Yes": "نعم",
  "deps/extra/data_table/pagination.Say.pagination_next: Next page": "الصفحة التالية",
  "deps/extra/data_table/pagination.Say.pagination_number: {page, number}": "{page, number}",
  "deps/extra/data_table/pagination.Say.pagination_page: Page {page, number}": "صفحة {page, number}",
  "deps/extra/data_table/pagination.Say.pagination_pages: Pages": "الصفحات",
  "deps/extra/data_table/pagination.Say.pagination_previous: Previous page": "الصفحة السابقة",
  "document: Next Felucca in Line": "دور الفلوكة",
  "site/src/answer_buttons.Say.accepts: {name} accepts": "{name} يقبل",
  "site/src/answer_buttons.Say.declines: {name} declines": "{name} يرفض",
  "site/src/answer_buttons.Say.does_accept: Does {name} accept?": "هل يقبل {name}؟",
  "site/src/answer_buttons.Say.does_decline: Does {name} decline?": "هل يرفض {name}؟",
  "site/src/entry_list.Say.asked_again: Those who declined party {party} can be asked again": "يمكن سؤال من رفضوا المجموعة {party} مرة أخرى",
  "site/src/entry_list.Say.came_back: {name} came back, and rejoined at the end": "عاد {name} ودخل في آخر الدور",
  "site/src/entry_list.Say.entered_by: Entered by {steward}": "بواسطة {steward}",
  "site/src/entry_list.Say.joined: {name} joined the line": "دخل {name} الدور",
  "site/src/entry_list.Say.listed: The listing of {name} was saved": "حُفظت بيانات مركب {name}",
  "site/src/entry_list.Say.returned_to_place: {name} returned to their place": "عاد {name} إلى مكانه",
  "site/src/entry_list.Say.stepped_away: {name} stepped away, and kept their place": "غاب {name} مؤقتًا واحتفظ بمكانه",
  "site/src/entry_list.Say.unlisted: {name} was removed from the fleet": "حُذف مركب {name} من المراكب",
  "site/src/entry_list.Say.went_ashore: {name} went ashore": "خرج {name} إلى البر",
  "site/src/fleet_screen.Say.line_up: Put {name} in the line": "إدخال {name} في الدور",
  "site/src/fleet_screen.Say.manage: Manage {boat}": "إدارة {boat}",
  "site/src/fleet_screen.Say.remove: Remove {boat} from the fleet?": "حذف {boat} من المراكب؟",
  "site/src/line_list.Say.is_here: {name} is here": "{name} موجود",
  "site/src/line_list.Say.steps_away: {name} steps away": "{name} يغيب مؤقتًا",
  "site/src/line_list.Say.take_out: Take {name} out of the line": "إخراج {name} من الدور",
  "site/src/logbook_screen.Say.only: What happened to {name}": "ما حدث مع {name}",
  "site/src/my_turn.Say.ahead: {count, plural, =0 {The next party that fits your boat is yours.} one {# boat is ahead of you.} other {# boats are ahead of you.}}": "{count, plural, zero {أول مجموعة تناسب مركبك ستكون لك.} one {أمامك مركب واحد.} two {أمامك مركبان.} few {أمامك # مراكب.} many {أمامك # مركبًا.} other {أمامك # مركب.}}",
  "site/src/my_turn.Say.kept_place: You're still number {position} in line, but nobody is offered to you until you return.": "ما زال رقمك في الدور {position}، لكن لن تُعرض عليك أي مجموعة حتى تعود.",
  "site/src/my_turn.Say.position: {position, plural, =1 {You're first in line} other {You're number # in line}}": "{position, plural, =1 {أنت الأول في الدور} other {رقمك في الدور #}}",
  "site/src/party_forms.Say.added: Party {number} is on the board.": "أُضيفت المجموعة {number} إلى اللوحة.",
  "site/src/party_forms.Say.correct: Correct party {number}": "تصحيح المجموعة {number}",
  "site/src/party_forms.Say.forecast: {skipped, plural, =0 {{name} is first in line, and fits.} one {{name} is the first who fits, after # captain who is skipped.} other {{name} is the first who fits, after # captains who are skipped.}}": "{skipped, plural, =0 {{name} هو الأول في الدور، ومركبه مناسب.} other {{name} هو أول من يناسبهم، بعد تخطّي # ممن أمامه.}}",
  "site/src/party_forms.Say.would_wait: {count, plural, =0 {Nobody would wait.} one {# person would wait.} other {# people would wait.}}": "{count, plural, zero {لن ينتظر أحد.} one {سينتظر شخص واحد.} two {سينتظر شخصان.} few {سينتظر # أشخاص.} many {سينتظر # شخصًا.} other {سينتظر # شخص.}}",
  "site/src/party_list.Say.declined_by: Declined by {names}, who went to the back.": "رفضها {names}، ومن يرفض يرجع إلى آخر الدور.",
  "site/src/party_list.Say.has_left: Has party {number} left?": "هل غادرت المجموعة {number}؟",
  "site/src/party_list.Say.manage: Manage party {number}": "إدارة المجموعة {number}",
  "site/src/party_list.Say.offered_to: Offered to {name}": "معروضة على {name}",
  "site/src/party_list.Say.rest_waiting: Waiting for a free boat that fits: {people}": "في انتظار مركب شاغر مناسب: {people}",
  "site/src/party_parts.Say.more: {count, plural, other {# more}}": "{count, plural, other {المزيد (#)}}",
  "site/src/party_parts.Say.smallest: At least {count} to a boat": "{count} على الأقل في كل مركب",
  "site/src/passengers.Say.accepted: {name} accepted party {party}": "قبل {name} المجموعة {party}",
  "site/src/passengers.Say.accepted_boatload: {name} accepted {boatload}": "قبل {name} حمولة: {boatload}",
  "site/src/passengers.Say.arrived: Party {party} arrived": "وصلت المجموعة {party}",
  "site/src/passengers.Say.badge: Offered party {party}": "معروض عليه المجموعة {party}",
  "site/src/passengers.Say.badge_boatload: Offered {boatload}": "معروض عليه {boatload}",
  "site/src/passengers.Say.boatload: {people, plural, one {# person} other {# people}} of group {group}": "{people, plural, zero {# شخص} one {شخص واحد} two {شخصان} few {# أشخاص} many {# شخصًا} other {# شخص}} من الفوج {group}",
  "site/src/passengers.Say.boatload_leaves: {boatload} will count as having left, and {name} gets their old place back.": "تُحسب الحمولة ({boatload}) ممن غادروا، ويستعيد {name} مكانه السابق.",
  "site/src/passengers.Say.called_off: Party {party} never sailed, so {name} got their place back": "لم تُبحر المجموعة {party}، فاستعاد {name} مكانه",
  "site/src/passengers.Say.called_off_boatload: {boatload} never sailed, so {name} got their place back": "لم تُبحر الحمولة ({boatload})، فاستعاد {name} مكانه",
  "site/src/passengers.Say.declined: {name} declined party {party}, and went to the back": "رفض {name} المجموعة {party} ورجع إلى آخر الدور",
  "site/src/passengers.Say.declined_boatload: {name} declined {boatload}, and went to the back": "رفض {name} حمولة ({boatload}) ورجع إلى آخر الدور",
  "site/src/passengers.Say.gets_place_back: The party is taken off the board, and {name} gets their old place back.": "تُحذف المجموعة من اللوحة، ويستعيد {name} مكانه السابق.",
  "site/src/passengers.Say.group: Group {number}": "الفوج {number}",
  "site/src/passengers.Say.group_arrived: Group {group} arrived": "وصل الفوج {group}",
  "site/src/passengers.Say.group_changed: The needs of group {group} were corrected": "صُحّحت طلبات الفوج {group}",
  "site/src/passengers.Say.needs_changed: The needs of party {party} were corrected": "صُحّحت طلبات المجموعة {party}",
  "site/src/passengers.Say.offered: Party {party} was offered to {name}": "عُرضت المجموعة {party} على {name}",
  "site/src/passengers.Say.offered_boatload: {name} was offered {boatload}": "عُرضت على {name} حمولة: {boatload}",
  "site/src/passengers.Say.party: Party {number}": "المجموعة {number}",
  "site/src/passengers.Say.party_left: Party {party} left without a boat": "غادرت المجموعة {party} دون مركب",
  "site/src/passengers.Say.rest_left: {boatload} left without a boat": "غادر دون مركب: {boatload}",
  "site/src/passengers.Say.sailing: You're out with party {party}": "أنت في رحلة مع المجموعة {party}",
  "site/src/passengers.Say.sailing_boatload: You're out with {boatload}": "أنت في رحلة ومعك {boatload}",
  "site/src/passengers.Say.your_turn: Your turn! Will you take party {party}?": "جاء دورك! هل تأخذ المجموعة {party}؟",
  "site/src/passengers.Say.your_turn_boatload: Your turn! Will you take {boatload}?": "جاء دورك! هل تأخذ هذه الحمولة: {boatload}؟",
  "site/src/people_screen.Say.ask_let_in: Let {name} in as a captain?": "هل تقبل {name} ريّسًا؟",
  "site/src/people_screen.Say.change_role: Change role to {role}": "تغيير الصفة إلى {role}",
  "site/src/people_screen.Say.let_in: Let {name} in": "قبول {name}",
  "site/src/people_screen.Say.manage: Manage {email}": "إدارة {email}",
  "site/src/people_screen.Say.stop: Stop {name} from working as a captain?": "إيقاف {name} عن العمل كريّس؟",
  "site/src/river.Say.first: {name} is first in line": "{name} هو الأول في الدور",
  "site/src/voyage_list.Say.is_back: {name} is back": "عاد {name}",
  "site/src/voyage_list.Say.manage: Manage the trip of {name}": "إدارة رحلة {name}",
  "site/src/words.Say.answering: busy answering party {party}": "مشغول بالرد على المجموعة {party}",
  "site/src/words.Say.people: {count, plural, one {# person} other {# people}}": "{count, plural, zero {# شخص} one {شخص واحد} two {شخصان} few {# أشخاص} many {# شخصًا} other {# شخص}}",
  "site/src/words.Say.seats: {count, plural, one {# seat} other {# seats}}": "{count, plural, zero {# مقعد} one {مقعد واحد} two {مقعدان} few {# مقاعد} many {# مقعدًا} other {# مقعد}}",
  "site/src/words.Say.too_few_seats: {seats, plural, one {only # seat} other {only # seats}}": "{seats, plural, zero {# مقعد فقط} one {مقعد واحد فقط} two {مقعدان فقط} few {# مقاعد فقط} many {# مقعدًا فقط} other {# مقعد فقط}}",
  "text: (what you haven't saved will be lost)": "(سيضيع ما لم تحفظه)",
  "text: , ": "، ",
  "text: A boat with that name is already listed. If it's another boat, add a word to tell them apart.": "يوجد مركب مسجّل بهذا الاسم. إن كان مركبًا آخر، فأضف كلمة تميّزه.",
  "text: A boat's listing can't change while it's in the line or on a trip.": "لا يمكن تغيير بيانات المركب وهو في الدور أو في رحلة.",
  "text: A boatload has been accepted, so this has to stay a group.": "قُبلت حمولة من هذا الفوج، فيجب أن يبقى فوجًا.",
  "text: A change made by the previous account may or may not have been saved.": "لا نعرف هل حُفظ تغيير أجراه الحساب السابق.",
  "text: A change wasn't kept, because its item has been closed, replaced or removed.": "لم يُحفظ أحد التغييرات لأن ما يخصّه أُغلق أو استُبدل أو حُذف.",
  "text: A group has at least 2 people.": "يتكوّن الفوج من شخصين على الأقل.",
  "text: A group's size includes those who have sailed or left.": "يشمل عدد الفوج من أبحروا أو غادروا.",
  "text: A group, which may be split among boats": "فوج يمكن توزيعه على عدة مراكب",
  "text: A name needs at least one letter or digit.": "يجب أن يحتوي الاسم على حرف أو رقم واحد على الأقل.",
  "text: A party of more than 99 has to be a group.": "المجموعة التي تزيد على 99 شخصًا يجب أن تُسجَّل فوجًا.",
  "text: A password has to be 1 to 4,096 bytes.": "يجب أن تكون كلمة المرور من 1 إلى 4096 بايت.",
  "text: A service that this site needs isn't available. Please try again.": "إحدى الخدمات التي يحتاجها الموقع غير متاحة. حاول مرة أخرى.",
  "text: A trip can only be called off in its first 15 minutes.": "لا يمكن إلغاء الرحلة إلا في أول 15 دقيقة منها.",
  "text: Accept": "أقبل",
  "text: Accept or decline the offer before stepping away.": "يجب قبول العرض أو رفضه قبل الغياب.",
  "text: Accepts": "يقبل",
  "text: Actions": "إجراءات",
  "text: Add a captain": "إضافة ريّس",
  "text: Admin": "مدير",
  "text: An admin can demote or disable any other admin, including you.": "يستطيع المدير أن يخفض صفة أي مدير آخر أو يوقفه، حتى أنت.",
  "text: Any language": "أي لغة",
  "text: Anyone can create an account. Let in only the captains whom you know.": "يستطيع أي شخص إنشاء حساب. لا تقبل إلا من تعرفهم من أصحاب المراكب.",
  "text: Arabic": "العربية",
  "text: Are you back from the trip?": "هل عدت من الرحلة؟",
  "text: Ashore": "على البر",
  "text: Ask a steward to let you in first.": "اطلب أولًا من المشرف أن يقبل حسابك.",
  "text: Ask those who declined again": "اسأل من رفضوا مرة أخرى",
  "text: Back": "رجوع",
  "text: Back, and done for now": "عودة دون دخول الدور",
  "text: Board": "اللوحة",
  "text: Boat": "المركب",
  "text: Boat's name": "اسم المركب",
  "text: Botanical Garden": "جزيرة النباتات",
  "text: Call it off": "إلغاء الرحلة",
  "text: Call off this trip?": "إلغاء هذه الرحلة؟",
  "text: Cancel": "إلغاء",
  "text: Captain": "الريّس",
  "text: Captain's name": "اسم الريّس",
  "text: Captains rejoin at the end of the line when they come back.": "يدخل الريّس في آخر الدور عندما يعود من رحلته.",
  "text: Change password": "تغيير كلمة المرور",
  "text: Chinese": "الصينية",
  "text: Choose a password": "اختر كلمة مرور",
  "text: Choose at least one language.": "اختر لغة واحدة على الأقل.",
  "text: Choose at least one trip.": "اختر رحلة واحدة على الأقل.",
  "text: Choose each language only once.": "اختر كل لغة مرة واحدة فقط.",
  "text: Choose one of the options.": "اختر أحد الخيارات.",
  "text: Code": "الرمز",
  "text: Continue as a visitor": "المتابعة كزائر",
  "text: Correct the details": "تصحيح البيانات",
  "text: Create an account": "إنشاء حساب",
  "text: Current password": "كلمة المرور الحالية",
  "text: Day after": "اليوم التالي",
  "text: Day before": "اليوم السابق",
  "text: Decline": "أرفض",
  "text: Decline or sail, and you go to the back": "من يرفض أو يُبحر يرجع إلى الآخر",
  "text: Decline this party?": "هل ترفض هذه المجموعة؟",
  "text: Declined": "الرفض",
  "text: Declines": "يرفض",
  "text: Disable": "إيقاف",
  "text: Disabled": "موقوف",
  "text: Dismiss": "إغلاق",
  "text: Done": "تم",
  "text: Each captain's day": "يوم كل ريّس",
  "text: Earlier that day": "ما قبل ذلك في اليوم نفسه",
  "text: Edit the listing": "تعديل البيانات",
  "text: Elephantine Island": "جزيرة إلفنتين",
  "text: Email": "البريد الإلكتروني",
  "text: Enable": "تفعيل",
  "text: English": "الإنجليزية",
  "text: Enter a name of up to 100 characters.": "أدخل اسمًا لا يزيد على 100 حرف.",
  "text: Enter a name of up to 60 characters.": "أدخل اسمًا لا يزيد على 60 حرفًا.",
  "text: Enter a number from 1 to 99, or from 2 to 300 for a group.": "أدخل عددًا من 1 إلى 99، أو من 2 إلى 300 للفوج.",
  "text: Enter a number from 1 to 99.": "أدخل عددًا من 1 إلى 99.",
  "text: Enter a whole number.": "أدخل عددًا صحيحًا.",
  "text: Find a boat": "ابحث عن مركب",
  "text: Fleet": "المراكب",
  "text: Forgot your password?": "نسيت كلمة المرور؟",
  "text: French": "الفرنسية",
  "text: German": "الألمانية",
  "text: Get a new link": "اطلب رابطًا جديدًا",
  "text: Go to the board": "اذهب إلى اللوحة",
  "text: Have left": "غادروا",
  "text: How many people": "عدد الأشخاص",
  "text: How turns work": "كيف يسير الدور",
  "text: I'm back: rejoin the line": "عدت، أدخلني الدور",
  "text: I'm here": "أنا هنا",
  "text: If that address has an account, a link is on its way. We send at most one every ten minutes. If your invitation has expired, ask to be invited again.": "إن كان لهذا العنوان حساب، فالرابط في الطريق. لا نرسل أكثر من رابط كل عشر دقائق. وإن انتهت صلاحية دعوتك، فاطلب دعوة جديدة.",
  "text: If their needs change, they're matched again from the front of the line.": "إذا تغيّرت طلباتهم، يبدأ البحث من أول الدور مرة أخرى.",
  "text: In the line": "في الدور",
  "text: Invite": "دعوة",
  "text: Invite someone": "دعوة شخص",
  "text: Invited": "مدعو",
  "text: Is back": "عاد",
  "text: Is here": "موجود",
  "text: It needs enough seats, the right trip and a language in common.": "يلزم أن تكفي المقاعد، وأن يقدّم الرحلة المطلوبة، وأن توجد لغة مشتركة.",
  "text: It will keep trying.": "ستستمر المحاولة.",
  "text: Italian": "الإيطالية",
  "text: Japanese": "اليابانية",
  "text: Join": "تسجيل",
  "text: Join the line": "ادخل الدور",
  "text: Join when you're at the dock and ready to sail.": "ادخل الدور عندما تكون في المرسى وجاهزًا للإبحار.",
  "text: Keep mine": "احتفظ بما كتبتُه",
  "text: Keep the name to 60 characters.": "يجب ألا يزيد الاسم على 60 حرفًا.",
  "text: Keep the note to 200 characters.": "يجب ألا تزيد الملاحظة على 200 حرف.",
  "text: Languages": "اللغات",
  "text: Leave": "خروج",
  "text: Leave the line": "الخروج من الدور",
  "text: Leave the line?": "هل تخرج من الدور؟",
  "text: Left without a boat": "غادروا دون مركب",
  "text: Let in": "قبول",
  "text: List my boat": "تسجيل مركبي",
  "text: List the boat": "تسجيل المركب",
  "text: List your boat, and then you can join the line.": "سجّل مركبك، ثم يمكنك دخول الدور.",
  "text: Logbook": "السجل",
  "text: My boat": "مركبي",
  "text: Name": "الاسم",
  "text: Name (optional)": "الاسم (اختياري)",
  "text: New party": "مجموعة جديدة",
  "text: New password": "كلمة المرور الجديدة",
  "text: Newcomer": "جديد",
  "text: Next Felucca in Line": "دور الفلوكة",
  "text: No boats are listed yet.": "لم يُسجَّل أي مركب بعد.",
  "text: No boats are out.": "لا توجد مراكب في رحلات.",
  "text: No captain was at the dock.": "لم يكن في المرسى أي ريّس.",
  "text: No free boat fits just now, so they would wait.": "لا يوجد مركب متاح يناسبهم الآن، فسينتظرون.",
  "text: Nobody is in the line yet.": "لا أحد في الدور بعد.",
  "text: Nobody is waiting for a boat.": "لا أحد ينتظر مركبًا.",
  "text: Nobody loses a turn over a party that they couldn't have taken.": "لا يخسر أحد دوره بسبب مجموعة لا تناسب مركبه.",
  "text: Note (optional)": "ملاحظة (اختياري)",
  "text: Nothing was logged.": "لم يُسجَّل شيء.",
  "text: Notifications": "الإشعارات",
  "text: Now": "الآن",
  "text: Nubian": "النوبية",
  "text: Nubian village": "القرية النوبية",
  "text: OK": "حسنًا",
  "text: Offered": "معروضون",
  "text: On the water": "في النيل",
  "text: One-hour sail": "جولة ساعة",
  "text: Only a captain can have a boat.": "لا يسجّل مركبًا إلا الريّس.",
  "text: Only a steward can do that.": "هذا للمشرف فقط.",
  "text: Only stewards and the captain who is asked can see the name and the note.": "لا يرى الاسم والملاحظة إلا المشرفون والريّس المعروضة عليه المجموعة.",
  "text: Only that captain or a steward can do that.": "هذا للريّس نفسه أو للمشرف فقط.",
  "text: Other days": "أيام أخرى",
  "text: Overnight to Kom Ombo": "مبيت إلى كوم أمبو",
  "text: Part of it may have been done, so please check.": "ربما نُفّذ جزء منه، فتحقّق من ذلك.",
  "text: Part of this form may not have loaded. Continue anyway?": "ربما لم يُحمَّل جزء من النموذج. هل تتابع؟",
  "text: Parties": "المجموعات",
  "text: Parties are matched with what each captain has listed.": "تُوزَّع المجموعات حسب ما سجّله كل ريّس.",
  "text: Parties are passing you by": "المجموعات تتخطّاك الآن",
  "text: Parties waiting": "المجموعات المنتظرة",
  "text: Passenger limit": "أقصى عدد للركاب",
  "text: Passengers": "الركاب",
  "text: Password": "كلمة المرور",
  "text: People": "الحسابات",
  "text: Please sign in.": "سجّل الدخول من فضلك.",
  "text: Put in line": "إدخال في الدور",
  "text: Rejoin the line": "إدخاله في الدور",
  "text: Reload": "إعادة التحميل",
  "text: Remove": "حذف",
  "text: Remove from the fleet": "حذف من المراكب",
  "text: Role": "الصفة",
  "text: Russian": "الروسية",
  "text: Sailed": "أبحروا",
  "text: Save": "حفظ",
  "text: Seats": "المقاعد",
  "text: Sehel Island": "جزيرة سهيل",
  "text: Send a link": "أرسل رابطًا",
  "text: Set password": "تعيين كلمة المرور",
  "text: Show everyone": "عرض الجميع",
  "text: Sign in": "دخول",
  "text: Sign in again": "سجّل الدخول مرة أخرى",
  "text: Sign in again first.": "سجّل الدخول مرة أخرى أولًا.",
  "text: Sign in with it": "سجّل الدخول بها",
  "text: Sign out": "تسجيل الخروج",
  "text: Signing out. Please keep this page open while your changes are sent.": "جارٍ تسجيل الخروج. اترك الصفحة مفتوحة حتى تُرسل تغييراتك.",
  "text: Skipped": "التخطّي",
  "text: Skipped for this party": "من تخطّاهم الدور لهذه المجموعة",
  "text: Skipped, and keeping their place": "تخطّاهم الدور، وأماكنهم محفوظة",
  "text: Skipped? You keep your place": "تخطّاك الدور؟ مكانك محفوظ",
  "text: Smallest boatload": "أصغر حمولة",
  "text: Some changes haven't been saved. Sign out anyway?": "لم تُحفظ بعض التغييرات. هل تخرج رغم ذلك؟",
  "text: Some of what you typed was missed while the form was busy. Please check the form before you send it.": "ضاع بعض ما كتبته أثناء انشغال النموذج. راجعه قبل الإرسال.",
  "text: Something wasn't saved, because you were being signed in or out. Please try again.": "لم يُحفظ شيء ما أثناء تسجيل الدخول أو الخروج. حاول مرة أخرى.",
  "text: Something went wrong.": "حدث خطأ ما.",
  "text: Spanish": "الإسبانية",
  "text: Step away": "أغيب مؤقتًا",
  "text: Stepped away": "غاب مؤقتًا",
  "text: Steps away": "يغيب مؤقتًا",
  "text: Steward": "مشرف",
  "text: Sunset sail": "جولة الغروب",
  "text: Take out": "إخراج",
  "text: That account has been disabled.": "هذا الحساب موقوف.",
  "text: That account needs a code to sign in, and this page can't take one.": "يحتاج هذا الحساب إلى رمز للدخول، وهذه الصفحة لا تقبل الرموز.",
  "text: That account no longer exists.": "لم يعد هذا الحساب موجودًا.",
  "text: That boat is already in the line.": "هذا المركب في الدور بالفعل.",
  "text: That boat is still out on a trip.": "هذا المركب ما زال في رحلة.",
  "text: That boat isn't in the line.": "هذا المركب ليس في الدور.",
  "text: That boat isn't listed.": "هذا المركب غير مسجّل.",
  "text: That boat isn't out on a trip.": "هذا المركب ليس في رحلة.",
  "text: That captain has already stepped away.": "هذا الريّس غائب مؤقتًا بالفعل.",
  "text: That captain hasn't stepped away.": "هذا الريّس ليس غائبًا.",
  "text: That changed just as you pressed it, so nothing was done. Please check it and press again.": "تغيّر هذا لحظة ضغطك، فلم يُنفّذ شيء. راجعه واضغط مرة أخرى.",
  "text: That code is wrong or has expired.": "الرمز خاطئ أو انتهت صلاحيته.",
  "text: That could be two numbers. Write {whole} or {decimal}.": "قد يعني هذا عددين. اكتب {whole} أو {decimal}.",
  "text: That didn't get through, and wasn't saved. Please try again.": "لم يصل ذلك ولم يُحفظ. حاول مرة أخرى.",
  "text: That didn't go through, because this has changed since you saw it. Please check it and try again.": "لم يُنفّذ ذلك لأنه تغيّر منذ رأيته. راجعه وحاول مرة أخرى.",
  "text: That email address already has an account. If it's yours, sign in.": "لهذا البريد حساب بالفعل. إن كان بريدك، فسجّل الدخول.",
  "text: That isn't a valid email address.": "هذا ليس بريدًا إلكترونيًا صحيحًا.",
  "text: That isn't a valid name or email address.": "هذا ليس اسمًا أو بريدًا صحيحًا.",
  "text: That isn't your current password.": "هذه ليست كلمة مرورك الحالية.",
  "text: That isn't your password.": "هذه ليست كلمة مرورك.",
  "text: That leaves less than the smallest boatload on the dock. Count those who have sailed or left too.": "هذا يترك على المرسى أقل من أصغر حمولة. احسب أيضًا من أبحروا أو غادروا.",
  "text: That name or email address already has an account.": "لهذا الاسم أو البريد حساب بالفعل.",
  "text: That name or email address already has an account. If it's yours, sign in.": "لهذا الاسم أو البريد حساب بالفعل. إن كان لك، فسجّل الدخول.",
  "text: That party is no longer waiting.": "لم تعد هذه المجموعة تنتظر.",
  "text: That password is too common.": "كلمة المرور هذه شائعة جدًا.",
  "text: That was saved, but the server's reply was lost. Please reload the page.": "تم الحفظ، لكن رد الخادم لم يصل. أعد تحميل الصفحة.",
  "text: That was saved, but this page couldn't be brought up to date. {reason}": "تم الحفظ، لكن تعذّر تحديث الصفحة. {reason}",
  "text: That was saved, but this page is out of date. Please reload it.": "تم الحفظ، لكن الصفحة قديمة. أعد تحميلها.",
  "text: That was the same as your earlier try, so it's been saved only once.": "هذا مثل محاولتك السابقة، فحُفظ مرة واحدة.",
  "text: That wasn't saved, because the server can't be reached. Please try again.": "لم يُحفظ ذلك لتعذّر الاتصال بالخادم. حاول مرة أخرى.",
  "text: That wasn't saved, because this has changed since you opened it. Please check it and try again.": "لم يُحفظ ذلك لأنه تغيّر منذ فتحته. راجعه وحاول مرة أخرى.",
  "text: That's too many moves for one day. Ask a steward to act for you.": "هذه حركات كثيرة ليوم واحد. اطلب من المشرف أن ينوب عنك.",
  "text: The captain should speak one of these (optional)": "يجب أن يتحدث الريّس إحدى هذه اللغات (اختياري)",
  "text: The change that this page was checking on was saved after all.": "تبيّن أن التغيير قد حُفظ.",
  "text: The first boat that fits is asked": "يُسأل أول مركب مناسب",
  "text: The form was busy, so it didn't take what you typed: “{text}”": "كان النموذج مشغولًا، فلم يأخذ ما كتبته: «{text}»",
  "text: The form was busy, so your last press didn't count.": "كان النموذج مشغولًا، فلم تُحسب ضغطتك الأخيرة.",
  "text: The invitation is on its way.": "الدعوة في الطريق.",
  "text: The line": "الدور",
  "text: The line is empty": "لا أحد في الدور",
  "text: The listing is saved.": "تم حفظ البيانات.",
  "text: The party has left": "غادرت المجموعة",
  "text: The party never sailed": "لم تُبحر المجموعة",
  "text: The password can't be the name that you sign in with.": "لا يصح أن تكون كلمة المرور هي اسم الدخول.",
  "text: The password is too long. It can be at most {count} bytes.": "كلمة المرور طويلة. الحد الأقصى {count} بايت.",
  "text: The password is too long. It can have at most {count} characters.": "كلمة المرور طويلة. أقصى عدد للحروف {count}.",
  "text: The password is too short. It needs at least {count} characters.": "كلمة المرور قصيرة. أقل عدد للحروف {count}.",
  "text: The server can't be reached. Please try again.": "تعذّر الاتصال بالخادم. حاول مرة أخرى.",
  "text: The server didn't answer. Please try again.": "لم يرد الخادم. حاول مرة أخرى.",
  "text: The server isn't answering, so your change may not have been saved. This page will keep checking.": "الخادم لا يرد، فربما لم يُحفظ تغييرك. ستواصل الصفحة التحقّق.",
  "text: The server refused that.": "رفض الخادم ذلك.",
  "text: The server refused to sign you out, so you may still be signed in.": "رفض الخادم تسجيل خروجك، فربما ما زلت داخل حسابك.",
  "text: The smallest boatload can't be more than the group.": "لا يمكن أن تزيد أصغر حمولة على عدد الفوج.",
  "text: Their boat will be taken out of the line and the fleet.": "سيخرج مركبه من الدور ويُحذف من المراكب.",
  "text: Their email": "بريده الإلكتروني",
  "text: Their name": "اسمه",
  "text: Their role": "صفته",
  "text: There have been too many attempts. Try again later.": "المحاولات كثيرة. حاول لاحقًا.",
  "text: There have been too many tries. Please wait a while, and try again.": "المحاولات كثيرة. انتظر قليلًا وحاول مرة أخرى.",
  "text: There's no offer to answer.": "لا يوجد عرض للرد عليه.",
  "text: There's nothing at this address.": "لا يوجد شيء في هذا العنوان.",
  "text: They'll be taken off the board. No captain loses their place.": "ستُحذف من اللوحة، ولن يخسر أي ريّس مكانه.",
  "text: They'll go to the back of the line.": "سيرجع إلى آخر الدور.",
  "text: They'll lose their place, and start from the back when they join again.": "سيخسر مكانه، ويبدأ من الآخر عندما يدخل الدور مرة أخرى.",
  "text: They'll rejoin at the end of the line.": "سيدخل في آخر الدور.",
  "text: They've already been let in.": "تم قبوله بالفعل.",
  "text: Things have moved on since you saw this, so nothing was done. Check the board.": "تغيّر الوضع منذ رأيت هذا، فلم يُنفّذ شيء. راجع اللوحة.",
  "text: This boatload never sailed": "لم تُبحر هذه الحمولة",
  "text: This browser is too old for this page, so parts of it may not work.": "هذا المتصفح قديم، وقد لا تعمل بعض أجزاء الصفحة.",
  "text: This changed to “{text}” while you were editing.": "تغيّر هذا إلى «{text}» أثناء تعديلك.",
  "text: This changed while you were editing.": "تغيّر هذا أثناء تعديلك.",
  "text: This form hasn't finished loading. Please try again.": "لم يكتمل تحميل النموذج. حاول مرة أخرى.",
  "text: This is for a captain who has no phone. Stewards will act for them.": "هذا للريّس الذي ليس معه هاتف. سينوب عنه المشرفون.",
  "text: This is required.": "هذا مطلوب.",
  "text: This isn't valid.": "هذا غير صحيح.",
  "text: This link has been used or has expired.": "هذا الرابط استُخدم أو انتهت صلاحيته.",
  "text: This may or may not have been saved. Please check.": "لا نعرف هل حُفظ هذا. تحقّق من ذلك.",
  "text: This name has a hidden character that can reverse its letters. Clear it and type it again.": "في هذا الاسم رمز خفي قد يعكس ترتيب حروفه. امسحه واكتبه من جديد.",
  "text: This page changed as it loaded, so nothing was done. Please try again.": "تغيّرت الصفحة أثناء تحميلها، فلم يُنفّذ شيء. حاول مرة أخرى.",
  "text: This page changed before you could answer “{text}”": "تغيّرت الصفحة قبل أن تجيب عن «{text}»",
  "text: This page couldn't be brought up to date. It will keep trying.": "تعذّر تحديث الصفحة. ستستمر المحاولة.",
  "text: This page did not load fully.": "لم يكتمل تحميل الصفحة.",
  "text: This page has changed, and your text may not have been saved. You had typed: “{text}”": "تغيّرت الصفحة، وربما لم يُحفظ ما كتبته: «{text}»",
  "text: This page is out of date. Please reload it.": "هذه الصفحة قديمة. أعد تحميلها.",
  "text: This site can't send email yet.": "لا يستطيع الموقع إرسال البريد بعد.",
  "text: This site has no room to save that. Please try again later.": "لا توجد مساحة للحفظ في الموقع. حاول لاحقًا.",
  "text: Those details don't match an account.": "هذه البيانات لا تطابق أي حساب.",
  "text: Those on the dock will be taken off the board. Boats that are out aren't affected, and no captain loses their place.": "سيُحذف من في المرسى من اللوحة. لا تتأثر المراكب التي أبحرت، ولا يخسر أي ريّس مكانه.",
  "text: Today": "اليوم",
  "text: Trip": "الرحلة",
  "text: Trips": "الرحلات",
  "text: Trips taken": "الرحلات التي خرجت",
  "text: Use theirs": "استخدم تعديلهم",
  "text: Waiting": "ينتظرون",
  "text: Waiting for a free boat that fits": "في انتظار مركب متاح ومناسب",
  "text: Waiting for the server. Please keep this page open.": "في انتظار الخادم. اترك الصفحة مفتوحة.",
  "text: Was I skipped today?": "هل تخطّاني الدور اليوم؟",
  "text: We've emailed you a code.": "أرسلنا رمزًا إلى بريدك.",
  "text: Welcome": "أهلًا بك",
  "text: Welcome to the dock": "أهلًا بك في المرسى",
  "text: West Bank tombs": "مقابر النبلاء",
  "text: What happened": "ما حدث",
  "text: What you had typed here has been put back.": "أُعيد ما كنت قد كتبته هنا.",
  "text: Why not these captains": "لماذا لم تُعرض على هؤلاء",
  "text: Withdraw the invitation": "سحب الدعوة",
  "text: Yes, I'm back": "نعم، عدت",
  "text: Yes, accept": "تأكيد القبول",
  "text: Yes, decline": "تأكيد الرفض",
  "text: Yes, let them in": "تأكيد قبول الحساب",
  "text: You": "أنت",
  "text: You aren't allowed to do that.": "غير مسموح لك بذلك.",
  "text: You aren't in the line": "أنت خارج الدور",
  "text: You don't have enough storage left for that.": "لا تكفي مساحتك المتبقية لذلك.",
  "text: You don't have permission to do that.": "ليست لديك صلاحية لذلك.",
  "text: You need an invitation to join.": "تحتاج إلى دعوة للتسجيل.",
  "text: You sign in with your organization's account, so you can't add another way to sign in.": "أنت تدخل بحساب مؤسستك، فلا يمكنك إضافة طريقة أخرى للدخول.",
  "text: You typed {typed}, which this field would take for {value}.": "كتبت {typed}، وسيُفهم هنا على أنه {value}.",
  "text: You'll go to the back of the line.": "سترجع إلى آخر الدور.",
  "text: You'll lose your place, and start from the back when you join again.": "ستخسر مكانك، وتبدأ من الآخر عندما تدخل الدور مرة أخرى.",
  "text: You'll only be offered parties that fit what you list here.": "لن تُعرض عليك إلا المجموعات التي تناسب ما تسجّله هنا.",
  "text: You're signed in now. Please try again.": "دخلت حسابك الآن. حاول مرة أخرى.",
  "text: You're signed out on this device. Waiting for the server.": "خرجت من حسابك على هذا الجهاز. في انتظار الخادم.",
  "text: You've already been invited. To choose a password, open the link in your invitation. If that's lost or has expired, ask to be invited again.": "وصلتك دعوة بالفعل. افتح الرابط الذي فيها لتختار كلمة مرور. وإن ضاع أو انتهت صلاحيته، فاطلب دعوة جديدة.",
  "text: You've already listed your boat.": "سجّلت مركبك بالفعل.",
  "text: You've joined. Ask a steward at the dock to let you in.": "تم تسجيلك. اطلب من مشرف المرسى أن يقبل حسابك.",
  "text: Your account": "حسابك",
  "text: Your account has been created. Please sign in.": "أُنشئ حسابك. سجّل الدخول.",
  "text: Your account may have been created. If you can't sign in, try again.": "ربما أُنشئ حسابك. إن لم تستطع الدخول، فحاول مرة أخرى.",
  "text: Your earlier try may have been saved, so this one wasn't sent. Please check, and try again if you still need to.": "ربما حُفظت محاولتك السابقة، فلم تُرسل هذه. تحقّق، ثم حاول مرة أخرى إن لزم.",
  "text: Your earlier try was saved, so this one wasn't sent. Please check.": "حُفظت محاولتك السابقة، فلم تُرسل هذه. تحقّق من ذلك.",
  "text: Your last change may not have been saved before you left. Please check.": "ربما لم يُحفظ آخر تغيير قبل مغادرتك. تحقّق من ذلك.",
  "text: Your last change wasn't saved before you left.": "لم يُحفظ آخر تغيير قبل مغادرتك.",
  "text: Your password has been changed.": "تم تغيير كلمة المرور.",
  "text: Your password has been set.": "تم تعيين كلمة المرور.",
  "text: Your session has ended.": "انتهت جلستك.",
  "text: Your turn": "دورك",
  "text: Your turn!": "جاء دورك!",
  "text: Your turn! A party is waiting for your answer.": "جاء دورك! هناك مجموعة تنتظر ردّك.",
  "text: declined this party": "رفض هذه المجموعة",
  "text: doesn't offer this trip": "لا يقدّم هذه الرحلة",
  "text: no language in common": "لا توجد لغة مشتركة",
  "text: stepped away": "غائب مؤقتًا",
  "text: {reason} An earlier try may have been saved, so please check.": "{reason} ربما حُفظت محاولة سابقة، فتحقّق من ذلك."
}
