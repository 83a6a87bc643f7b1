{
  "site/src/words.Say.title: Crystal Plane Indices": "Indices des plans cristallins",
  "site/src/words.Say.practice: Practice": "S’exercer",
  "site/src/words.Say.explore: Explore": "Explorer",
  "site/src/words.Say.record: Record": "Bilan",
  "site/src/words.Say.cell: A cell, with crossings at a = {a}, b = {b} and c = {c}. The arrow keys turn it.": "Une maille, avec des intersections en a = {a}, b = {b} et c = {c}. Les flèches du clavier la font tourner.",
  "site/src/words.Say.turn_hint: Drag to turn the cell": "Glissez pour tourner la maille",
  "site/src/words.Say.drag_hint: Drag a handle, or drag elsewhere to turn": "Tirez une poignée, ou le fond pour tourner",
  "site/src/words.Say.through_origin: A crossing at O doesn’t fix a plane.": "Une intersection en O ne définit pas de plan.",
  "site/src/words.Say.all_parallel: No plane is parallel to all three axes.": "Aucun plan n’est parallèle aux trois axes.",
  "site/src/words.Say.misses_cell: This plane passes outside the cell.": "Ce plan passe hors de la maille.",
  "site/src/words.Say.rival: The dashed plane has your indices.": "Le plan en pointillé a vos indices.",
  "site/src/words.Say.family: The faint planes are its parallel family.": "En clair, les plans parallèles de sa famille.",
  "site/src/words.Say.edge_on: Edge on": "De profil",
  "site/src/words.Say.reset_view: Reset view": "Vue initiale",
  "site/src/words.Say.question: Question {number}": "Question {number}",
  "site/src/words.Say.name_prompt: Name this plane": "Nommez ce plan",
  "site/src/words.Say.build_prompt: Build the plane": "Tracez le plan",
  "site/src/words.Say.repeat: This plane won’t count again, since it or a parallel one is in your Record.": "Ce plan ne comptera pas de nouveau, car il figure déjà dans votre bilan, lui ou un plan parallèle.",
  "site/src/words.Say.unaskable: The link’s plane can’t be asked, so this is another.": "Le plan de ce lien ne peut pas être proposé. En voici un autre.",
  "site/src/words.Say.directions: Kind of question": "Type de question",
  "site/src/words.Say.both_ways: Both": "Les deux",
  "site/src/words.Say.direction: {way, select, naming {Name} other {Build}}": "{way, select, naming {Nommer} other {Tracer}}",
  "site/src/words.Say.crossing_on: Crossing on {axis}": "Intersection avec {axis}",
  "site/src/words.Say.move_first: Move the crossings first.": "Déplacez d’abord les intersections.",
  "site/src/words.Say.change_sign: Change the sign of {index}": "Changer le signe de {index}",
  "site/src/words.Say.check: Check": "Vérifier",
  "site/src/words.Say.show_me: Show me": "Voir la solution",
  "site/src/words.Say.next: Next plane": "Plan suivant",
  "site/src/words.Say.fill_all: Fill in all three indices.": "Remplissez les trois indices.",
  "site/src/words.Say.unreadable: Write each index as a small number, such as 2 or -1.": "Chaque indice est un petit nombre, comme 2 ou -1.",
  "site/src/words.Say.all_zero: (0 0 0) isn’t a plane, since every plane meets some axis.": "(0 0 0) n’est pas un plan, car tout plan coupe au moins un axe.",
  "site/src/words.Say.right: Right:": "Exact :",
  "site/src/words.Say.wrong: Not yet:": "Pas encore :",
  "site/src/words.Say.solution: Solution:": "Solution :",
  "site/src/words.Say.also_right: Any parallel plane counts. The usual answer is": "Tout plan parallèle convient. La réponse habituelle est",
  "site/src/words.Say.wrong_crossing: Wrong crossing": "Intersection erronée",
  "site/src/words.Say.skipped_reciprocals: Skipped reciprocals": "Inverses oubliés",
  "site/src/words.Say.mishandled_parallel: Mishandled parallel axis": "Axe parallèle mal traité",
  "site/src/words.Say.lost_sign: Lost sign": "Signe perdu",
  "site/src/words.Say.uncleared_fractions: Fractions not cleared": "Dénominateurs mal chassés",
  "site/src/words.Say.why_crossing: {way, select, naming {Those indices have another tilt. Read again where the plane meets each axis.} other {Those crossings don’t give this plane. Go through the axes one at a time.}}": "{way, select, naming {Ces indices donnent une autre inclinaison. Relisez où le plan coupe chaque axe.} other {Ces intersections ne donnent pas ce plan. Reprenez les axes un par un.}}",
  "site/src/words.Say.why_reciprocals: {way, select, naming {Your numbers follow the crossings themselves. Turn each one upside down first.} other {Your crossings follow the indices themselves. A larger index means a nearer crossing.}}": "{way, select, naming {Vos nombres suivent les intersections elles-mêmes. Prenez d’abord l’inverse de chacune.} other {Vos intersections suivent les indices eux-mêmes. Plus l’indice est grand, plus l’intersection est proche.}}",
  "site/src/words.Say.why_sign: {way, select, naming {A minus is missing or misplaced. Each index has the sign of its own crossing.} other {A crossing is on the wrong side of O. Each one has the sign of its own index.}}": "{way, select, naming {Un signe moins manque ou est mal placé. Chaque indice a le signe de son intersection.} other {Une intersection est du mauvais côté de O. Chacune a le signe de son indice.}}",
  "site/src/words.Say.why_fractions: Multiply all three reciprocals by the same number, so that each is whole.": "Multipliez les trois inverses par un même nombre, pour que chacun soit entier.",
  "site/src/words.Say.why_parallel: {way, select, naming {The plane never meets {axis}, so that index is 0.} other {The index for {axis} is 0, so that crossing is at ∞.}}": "{way, select, naming {Le plan ne coupe jamais l’axe {axis}, donc cet indice vaut 0.} other {L’indice de l’axe {axis} vaut 0, donc cette intersection est à l’infini.}}",
  "site/src/words.Say.why_not_parallel: {way, select, naming {The plane does meet {axis}, so that index isn’t 0.} other {The index for {axis} isn’t 0, so the plane has to meet that axis.}}": "{way, select, naming {Le plan coupe bien l’axe {axis}, donc cet indice n’est pas nul.} other {L’indice de l’axe {axis} n’est pas nul, donc le plan doit couper cet axe.}}",
  "site/src/words.Say.step: {step, select, crossings {Crossings} reciprocals {Reciprocals} parallel {Parallel axes} signs {Signs} other {Whole numbers}}": "{step, select, crossings {Intersections} reciprocals {Inverses} parallel {Axes parallèles} signs {Signes} other {Entiers}}",
  "site/src/words.Say.help: {help, select, worked {Worked for you} hinted {Hint only} other {Mastered}}": "{help, select, worked {Fait pour vous} hinted {Simple rappel} other {Acquis}}",
  "site/src/words.Say.rule_crossings: {way, select, naming {From O, see where the plane meets each axis. One edge is 1. If it never does, write inf for ∞.} other {Drag each handle to where the plane meets its axis. One edge of the cell is 1.}}": "{way, select, naming {Depuis O, repérez où le plan coupe chaque axe. Une arête vaut 1. S’il ne le coupe pas, écrivez inf pour ∞.} other {Amenez chaque poignée là où le plan coupe son axe. Une arête de la maille vaut 1.}}",
  "site/src/words.Say.rule_reciprocals: {way, select, naming {Turn each crossing upside down. If all three come out whole, they’re the indices.} other {Turn each index upside down to get its crossing.}}": "{way, select, naming {Prenez l’inverse de chaque intersection. Si les trois sont entiers, ce sont les indices.} other {Prenez l’inverse de chaque indice pour obtenir son intersection.}}",
  "site/src/words.Say.rule_parallel: {way, select, naming {A plane meets a parallel axis only at ∞, and 1/∞ is 0.} other {An index of 0 means that the plane never meets that axis.}}": "{way, select, naming {Un plan ne rejoint un axe parallèle qu’à l’infini, et 1/∞ vaut 0.} other {Un indice nul signifie que le plan ne coupe jamais cet axe.}}",
  "site/src/words.Say.rule_signs: {way, select, naming {A crossing behind O, against the arrow, gives a negative index.} other {A bar is a minus, which puts that crossing behind O.}}": "{way, select, naming {Une intersection derrière O, à l’opposé de la flèche, donne un indice négatif.} other {Une barre est un signe moins, qui place l’intersection derrière O.}}",
  "site/src/words.Say.rule_fractions: Multiply all three reciprocals by one number that makes them whole.": "Multipliez les trois inverses par un même nombre qui les rend entiers.",
  "site/src/words.Say.ticked: Correct": "Exact",
  "site/src/words.Say.unaided: You’ve mastered every step of this one, so there’s no help.": "Toutes les étapes de cette question sont acquises : il n’y a donc pas d’aide.",
  "site/src/words.Say.out_of: {count} of {total}": "{count} sur {total}",
  "site/src/words.Say.only_naming: Whole numbers is practiced only by naming planes.": "L’étape Entiers ne se travaille qu’en nommant des plans.",
  "site/src/words.Say.faded: {step}: {help, select, gone {mastered, so that help is gone.} other {next time, you do the working.}}": "{step} : {help, select, gone {c’est acquis, cette aide disparaît.} other {la prochaine fois, à vous de faire.}}",
  "site/src/words.Say.all_mastered: All five steps are mastered. You can name planes unaided!": "Les cinq étapes sont acquises. Vous savez nommer un plan sans aide !",
  "site/src/words.Say.explore_prompt: Move a crossing, and watch the indices": "Déplacez une intersection, et suivez les indices",
  "site/src/words.Say.no_plane: No plane": "Aucun plan",
  "site/src/words.Say.indices: Indices": "Indices",
  "site/src/words.Say.show_family: Show its parallel family": "Montrer sa famille de plans parallèles",
  "site/src/words.Say.classics: Planes worth knowing": "Plans à connaître",
  "site/src/words.Say.link: {way, select, naming {Set it as a plane to name} other {Set it as a plane to build}}": "{way, select, naming {En faire un plan à nommer} other {En faire un plan à tracer}}",
  "site/src/words.Say.record_heading: {total, plural, =0 {No questions yet} one {{right} of 1 right at the first try} other {{right} of the last # right at the first try}}": "{total, plural, =0 {Aucune question pour l’instant} one {{right} sur 1 du premier coup} other {{right} sur les # dernières du premier coup}}",
  "site/src/words.Say.how_help_fades: A step is worked for you until you get it right. It then becomes a hint, which goes after three more right first tries with no working on show. Only a question that tests the step counts. A mistake brings its working back.": "Une étape est faite pour vous jusqu’à ce que vous la réussissiez. Elle devient alors un rappel, qui disparaît après trois autres réussites du premier coup sans calcul affiché. Seule compte une question qui met l’étape à l’épreuve. Une erreur fait revenir son calcul.",
  "site/src/words.Say.tally: Mistakes at the first try": "Erreurs au premier essai",
  "site/src/words.Say.plane_column: Plane": "Plan",
  "site/src/words.Say.outcome_column: First try": "Premier essai",
  "site/src/words.Say.was_shown: Solution shown": "Solution affichée",
  "site/src/words.Say.no_questions: The questions that you answer will be listed here.": "Les questions auxquelles vous répondez s’afficheront ici.",
  "site/src/words.Say.start_over: New student": "Changer d’élève",
  "site/src/words.Say.start_over_title: Start over for a new student?": "Tout recommencer pour quelqu’un d’autre ?",
  "site/src/words.Say.start_over_detail: This erases the progress, the record, and every worksheet’s name, answers and result that are kept in this browser.": "Cela efface de ce navigateur la progression et le bilan, ainsi que le nom, les réponses et le résultat de chaque fiche.",
  "site/src/words.Say.erase: Erase": "Effacer",
  "site/src/words.Say.draft: Draft worksheet": "Brouillon de fiche",
  "site/src/words.Say.add: {way, select, naming {Add it to name} other {Add it to build}}": "{way, select, naming {Ajouter, à nommer} other {Ajouter, à tracer}}",
  "site/src/words.Say.empty_draft: Add up to 12 planes, and give the worksheet’s link to your class.": "Ajoutez jusqu’à 12 plans, puis donnez le lien de la fiche à votre classe.",
  "site/src/words.Say.refused_unaskable: Not added, since this plane can’t be asked that way.": "Non ajouté, car ce plan ne peut pas être proposé ainsi.",
  "site/src/words.Say.refused_parallel: Not added, since it’s parallel to question {number}.": "Non ajouté, car il est parallèle au plan de la question {number}.",
  "site/src/words.Say.refused_full: Not added, since a worksheet has at most 12 questions.": "Non ajouté, car une fiche compte au plus 12 questions.",
  "site/src/words.Say.remove: Remove question {number}": "Retirer la question {number}",
  "site/src/words.Say.sheet_link: The worksheet’s link": "Lien de la fiche",
  "site/src/words.Say.copy_link: Copy link": "Copier le lien",
  "site/src/words.Say.copied: Copied.": "Lien copié.",
  "site/src/words.Say.not_copied: This browser wouldn’t copy it. Select the link and copy it yourself.": "Ce navigateur n’a pas pu le copier. Sélectionnez le lien et copiez-le vous-même.",
  "site/src/words.Say.worksheet: Worksheet": "Fiche",
  "site/src/words.Say.no_sheet: This link sets no worksheet": "Ce lien ne donne aucune fiche",
  "site/src/words.Say.fault_unaskable: Question {number} can’t be asked.": "La question {number} ne peut pas être posée.",
  "site/src/words.Say.fault_parallel: Question {number} is parallel to question {earlier}.": "Le plan de la question {number} est parallèle à celui de la question {earlier}.",
  "site/src/words.Say.fault_too_many: Question {number} is one too many, since a worksheet has at most 12.": "La question {number} est de trop, car une fiche en compte au plus 12.",
  "site/src/words.Say.to_practice: Go on to Practice": "Aller s’exercer",
  "site/src/words.Say.sheet_of: {count, plural, one {A worksheet of # question} other {A worksheet of # questions}}": "{count, plural, one {Une fiche de # question} other {Une fiche de # questions}}",
  "site/src/words.Say.sheet_rules: There’s no help on a worksheet. You can change your answers until you hand it in.": "Une fiche se fait sans aide. Vous pouvez changer vos réponses tant qu’elle n’est pas rendue.",
  "site/src/words.Say.your_name: Your name": "Votre nom",
  "site/src/words.Say.bad_name: Give a name of 1 to 40 characters.": "Donnez un nom de 1 à 40 caractères.",
  "site/src/words.Say.start: Start": "Commencer",
  "site/src/words.Say.leave: Leave": "Quitter",
  "site/src/words.Say.questions: Questions": "Questions",
  "site/src/words.Say.question_of: Question {number} of {count}": "Question {number} sur {count}",
  "site/src/words.Say.answered: Answered": "Réponse donnée",
  "site/src/words.Say.unanswered: Unanswered": "Sans réponse",
  "site/src/words.Say.next_question: Next question": "Question suivante",
  "site/src/words.Say.hand_in: Hand in": "Rendre",
  "site/src/words.Say.hand_in_title: Hand in this worksheet?": "Rendre cette fiche ?",
  "site/src/words.Say.hand_in_detail: {count, plural, =0 {No question is unanswered.} one {# question is unanswered.} other {# questions are unanswered.}} You can’t change your answers afterward.": "{count, plural, =0 {Aucune question n’est sans réponse.} one {# question est sans réponse.} other {# questions sont sans réponse.}} Vous ne pourrez plus changer vos réponses.",
  "site/src/words.Say.hand_in_now: Hand it in": "Rendre la fiche",
  "site/src/words.Say.choose_question: Choose a question to see its picture and working": "Choisissez une question pour voir sa figure et son corrigé",
  "site/src/words.Say.given_answer: Given answer": "Réponse donnée",
  "site/src/words.Say.right_answer: Right answer": "Bonne réponse",
  "site/src/words.Say.result_link: The result’s link, for your teacher": "Lien du résultat, pour votre professeur",
  "site/src/words.Say.no_result: This link shows no result": "Ce lien ne donne aucun résultat",
  "site/src/words.Say.cut_short: It’s been cut short or changed. Ask for the whole link again.": "Il a été tronqué ou modifié. Redemandez le lien entier.",
  "site/src/words.Say.class: Class": "Classe",
  "site/src/words.Say.paste_links: Paste the result links, one to a line": "Collez les liens des résultats, un par ligne",
  "site/src/words.Say.line_unreadable: Line {line} is left out, since it can’t be read as a result link.": "La ligne {line} est écartée, car ce n’est pas un lien de résultat lisible.",
  "site/src/words.Say.line_other_sheet: Line {line} is left out, since it’s another worksheet’s result.": "La ligne {line} est écartée, car c’est le résultat d’une autre fiche.",
  "site/src/words.Say.result_count: {count, plural, =0 {No results yet} one {# result} other {# results}}": "{count, plural, =0 {Aucun résultat pour l’instant} one {# résultat} other {# résultats}}",
  "site/src/words.Say.got_right: How many got each question right": "Bonnes réponses par question",
  "site/src/words.Say.mistakes_made: How often each mistake was made": "Fréquence de chaque erreur",
  "site/src/words.Say.follow_up: {count, plural, one {A follow-up of # question} other {A follow-up of # questions}}": "{count, plural, one {Une fiche de suivi de # question} other {Une fiche de suivi de # questions}}",
  "site/src/words.Say.no_follow_up: There’s no follow-up, since it was made only on questions that can’t test it.": "Pas de fiche de suivi, car cette erreur n’a été faite que sur des questions qui ne la mettent pas à l’épreuve.",
  "site/src/words.Say.name_column: Student": "Élève",
  "site/src/words.Say.score_column: Score": "Note",
  "site/src/words.Say.same_name: Another result has this name": "Un autre résultat porte ce nom",
  "deps/extra/data_table/data_table.Say.table_search: Search": "Rechercher",
  "deps/extra/data_table/data_table.Say.table_filter: Filter by {column}": "Filtrer par {column}",
  "deps/extra/data_table/data_table.Say.table_filter_in_use: Filter by {column} ({count, number})": "Filtrer par {column} ({count, number})",
  "deps/extra/data_table/data_table.Say.table_yes: Yes": "Oui",
  "deps/extra/data_table/data_table.Say.table_no: No": "Non",
  "deps/extra/data_table/data_table.Say.table_number: {n, number}": "{n, number}",
  "deps/extra/data_table/data_table.Say.table_reset: Reset": "Réinitialiser",
  "deps/extra/data_table/data_table.Say.table_columns: Columns": "Colonnes",
  "deps/extra/data_table/data_table.Say.table_resize: Resize {column}": "Redimensionner {column}",
  "deps/extra/data_table/data_table.Say.table_sort: Sort by": "Trier par",
  "deps/extra/data_table/data_table.Say.table_unsorted: Default order": "Ordre par défaut",
  "deps/extra/data_table/data_table.Say.table_ascending: {column}, ascending": "{column}, ordre croissant",
  "deps/extra/data_table/data_table.Say.table_descending: {column}, descending": "{column}, ordre décroissant",
  "deps/extra/data_table/data_table.Say.table_sort_rank: {column}, sort {rank, number}": "{column}, tri {rank, number}",
  "deps/extra/data_table/data_table.Say.table_blank: (blank)": "(vide)",
  "deps/extra/data_table/data_table.Say.table_loading: Loading…": "Chargement…",
  "deps/extra/data_table/data_table.Say.table_no_rows: Nothing here yet": "Rien pour l’instant",
  "deps/extra/data_table/data_table.Say.table_no_matches: No results": "Aucun résultat",
  "deps/extra/data_table/data_table.Say.table_no_matches_hint: Try other words, or fewer filters.": "Essayez d’autres mots ou d’autres filtres.",
  "deps/extra/data_table/data_table.Say.table_clear_filters: Clear filters": "Effacer les filtres",
  "deps/extra/data_table/data_table.Say.table_select_row: Select {row}": "Sélectionner {row}",
  "deps/extra/data_table/data_table.Say.table_select_page: Select all rows shown": "Sélectionner les lignes affichées",
  "deps/extra/data_table/data_table.Say.table_select_all: Select all {total, number}": "Tout sélectionner ({total, number})",
  "deps/extra/data_table/data_table.Say.table_selected: {count, number} of {total, number} selected": "Sélection : {count, number} sur {total, number}",
  "deps/extra/data_table/data_table.Say.table_clear_selection: Clear selection": "Effacer la sélection",
  "deps/extra/data_table/data_table.Say.table_showing: {first, number}–{last, number} of {total, number}": "{first, number}–{last, number} sur {total, number}",
  "deps/extra/data_table/data_table.Say.table_page_size: Rows per page": "Lignes par page",
  "deps/extra/data_table/pagination.Say.pagination_pages: Pages": "Pages",
  "deps/extra/data_table/pagination.Say.pagination_page: Page {page, number}": "Page {page, number}",
  "deps/extra/data_table/pagination.Say.pagination_number: {page, number}": "{page, number}",
  "deps/extra/data_table/pagination.Say.pagination_previous: Previous page": "Page précédente",
  "deps/extra/data_table/pagination.Say.pagination_next: Next page": "Page suivante",
  "document: Crystal Plane Indices": "Indices des plans cristallins",
  "text: This page changed before you could answer “{text}”": "La page a changé avant votre réponse à « {text} »",
  "text: Your changes couldn't be saved on this device.": "Vos modifications n’ont pas pu être enregistrées sur cet appareil.",
  "text: That wasn't saved, because this has changed since you opened it. Please check it and try again.": "Rien n’a été enregistré, car ceci a changé depuis son ouverture. Veuillez réessayer.",
  "text: Dismiss": "Fermer",
  "text: This isn't valid.": "Cette valeur n’est pas valide.",
  "text: That could be two numbers. Write {whole} or {decimal}.": "Ce nombre est ambigu. Écrivez {whole} ou {decimal}.",
  "text: Some of what you typed was missed while the form was busy. Please check the form before you send it.": "Une partie de la saisie a été perdue pendant que le formulaire était occupé. Veuillez la vérifier.",
  "text: The form was busy, so it didn't take what you typed: “{text}”": "Le formulaire était occupé, et n’a pas pris votre saisie : « {text} »",
  "text: The form was busy, so your last press didn't count.": "Le formulaire était occupé, et votre dernier appui n’a pas compté.",
  "text: This is required.": "Ce champ est obligatoire.",
  "text: Choose one of the options.": "Choisissez une des options.",
  "text: This page has changed, and your text may not have been saved. You had typed: “{text}”": "La page a changé, et votre texte n’a peut-être pas été enregistré. Vous aviez saisi : « {text} »",
  "text: Something went wrong.": "Une erreur s’est produite.",
  "text: This page did not load fully.": "La page ne s’est pas chargée entièrement.",
  "text: Reload": "Recharger",
  "text: (what you haven't saved will be lost)": "(ce qui n’est pas enregistré sera perdu)",
  "text: Cancel": "Annuler",
  "text: OK": "OK",
  "text: This browser is too old for this page, so parts of it may not work.": "Ce navigateur est trop ancien, et certaines parties de la page risquent de ne pas fonctionner.",
  "deps/extra/sortable/sortable.Say.sortable_handle: Move {row}": "Déplacer {row}",
  "deps/extra/sortable/sortable.Say.sortable_lifted: Picked up {row}, {at} of {count} in {list}. The arrow keys move it, Space drops it, and Escape cancels.": "Vous tenez {row}, position {at} sur {count} dans {list}. Les flèches déplacent, Espace dépose et Échap annule.",
  "deps/extra/sortable/sortable.Say.sortable_moved: {row} is {at} of {count} in {list}.": "{row} est en position {at} sur {count} dans {list}.",
  "deps/extra/sortable/sortable.Say.sortable_dropped: Dropped {row}, {at} of {count} in {list}.": "Vous avez déposé {row}, position {at} sur {count} dans {list}.",
  "deps/extra/sortable/sortable.Say.sortable_canceled: Canceled. {row} is back at {at} of {count} in {list}.": "Annulé. {row} revient en position {at} sur {count} dans {list}.",
  "deps/extra/sortable/sortable.Say.sortable_gone: {row} is no longer in {list}.": "{row} n’est plus dans {list}.",
  "text: Enter the year in full.": "Saisissez l’année en entier.",
  "text: You typed {typed}, which this field would take for {value}.": "Vous avez saisi {typed}, que ce champ lirait comme {value}."
}
