// The sample notices. They're for trying the app, and no native speaker has checked them.
import ../../src/chain { Words }
import ../../src/language { Labels, Language }
import ../../src/state { Note, Title, Topic }

// One save. A language's second step is a correction.
pub data Step { code: Text, source: Text?, text: Words, note: Note }
pub data SamplePhrase { title: Title, topic: Topic, steps: List<Step> }

fn step(code: Str, source: Text?, text: Words, note: Note = "") -> Step {
  Step { code, source, text, note }
}

pub const languages: List<Language> = [
  Language { code: "en", name: "English", own_name: "English" },
  Language {
    code: "es",
    name: "Spanish",
    own_name: "Español",
    labels: Labels {
      current: "Al día",
      awaiting: "Pendiente de revisión",
      missing: "Aún sin traducir",
    },
  },
  Language {
    code: "pt",
    name: "Portuguese",
    own_name: "Português",
    labels: Labels {
      current: "Atualizado",
      awaiting: "Aguarda revisão",
      missing: "Ainda sem tradução",
    },
  },
  Language {
    code: "fr",
    name: "French",
    own_name: "Français",
    labels: Labels {
      current: "À jour",
      awaiting: "En attente de relecture",
      missing: "Pas encore traduit",
    },
  },
  Language {
    code: "ht",
    name: "Haitian Creole",
    own_name: "Kreyòl ayisyen",
    labels: Labels { current: "Ajou", awaiting: "Ap tann revizyon", missing: "Poko tradui" },
  },
  Language {
    code: "ar",
    name: "Arabic",
    own_name: "العربية",
    is_right_to_left: true,
    labels: Labels { current: "محدَّث", awaiting: "بانتظار المراجعة", missing: "لم يُترجم بعد" },
  },
  Language {
    code: "fa",
    name: "Persian",
    own_name: "فارسی",
    is_right_to_left: true,
    labels: Labels {
      current: "به\u{200c}روز",
      awaiting: "در انتظار بازبینی",
      missing: "هنوز ترجمه نشده",
    },
  },
  Language {
    code: "uk",
    name: "Ukrainian",
    own_name: "Українська",
    labels: Labels {
      current: "Актуально",
      awaiting: "Очікує перевірки",
      missing: "Ще не перекладено",
    },
  },
]

pub const phrases: List<SamplePhrase> = [
  SamplePhrase {
    title: "Welcome",
    topic: :general,
    steps: [
      step("en", none, "Everyone is welcome here. All our services are free."),
      step("es", "en", "Aquí todos son bienvenidos. Todos nuestros servicios son gratuitos."),
      step("pt", "es", "Aqui todos são bem-vindos. Todos os nossos serviços são gratuitos."),
      step("fr", "en", "Ici, tout le monde est le bienvenu. Tous nos services sont gratuits."),
      step("ht", "fr", "Tout moun byenveni isit la. Tout sèvis nou yo gratis."),
      step("ar", "fr", "نرحب بالجميع هنا. جميع خدماتنا مجانية."),
      step("fa", "ar", "اینجا به روی همه باز است. همه خدمات ما رایگان است."),
      step("uk", "en", "Тут раді кожному. Усі наші послуги безкоштовні."),
    ],
  },
  SamplePhrase {
    title: "Opening hours",
    topic: :hours,
    steps: [
      step("en", none, "We are open Monday to Friday, from 9:00 to 18:00."),
      step("es", "en", "Abrimos de lunes a viernes, de 9:00 a 18:00."),
      step("pt", "es", "Abrimos de segunda a sexta, das 9:00 às 18:00."),
      step("fr", "en", "Nous sommes ouverts du lundi au samedi, de 9 h à 18 h."),
      step("ht", "fr", "Nou louvri lendi jiska samdi, soti 9:00 rive 18:00."),
      step("ar", "en", "نفتح من الاثنين إلى الجمعة، من 9:00 إلى 18:00."),
      step("uk", "en", "Ми працюємо з понеділка по п’ятницю, з 9:00 до 18:00."),
      step(
        "fr",
        "en",
        "Nous sommes ouverts du lundi au vendredi, de 9 h à 18 h.",
        note: "Mon erreur : le centre est fermé le samedi.",
      ),
    ],
  },
  SamplePhrase {
    title: "Food pantry",
    topic: :food,
    steps: [
      step("en", none, "The food pantry is open on Tuesdays. Please bring a bag."),
      step("es", "en", "La despensa de alimentos abre los martes. Traiga una bolsa."),
      step("pt", "es", "O banco de alimentos abre às terças. Traga uma sacola."),
      step("fr", "en", "La banque alimentaire est ouverte le mardi. Apportez un sac."),
      step("ht", "fr", "Bank manje a louvri chak madi. Tanpri pote yon sak."),
      step("ar", "fr", "يفتح بنك الطعام أيام الثلاثاء. يرجى إحضار كيس."),
      step("fa", "ar", "بانک غذا روزهای سه\u{200c}شنبه باز است. لطفاً کیسه بیاورید."),
      step(
        "en",
        none,
        "The food pantry is open on Thursdays. Please bring a bag.",
        note: "The delivery has moved to Thursday.",
      ),
      step(
        "es",
        "en",
        "La despensa de alimentos abre los jueves. Traiga una bolsa.",
        note: "Solo cambia el día.",
      ),
    ],
  },
  SamplePhrase {
    title: "Interpreters",
    topic: :health,
    steps: [
      step("en", none, "You can ask for an interpreter when you see the nurse."),
      step("es", "en", "Puede pedir un intérprete cuando vea a la enfermera."),
      step("fr", "es", "Vous pouvez demander un interprète pour voir l’infirmière."),
    ],
  },
  SamplePhrase {
    title: "Fire alarm",
    topic: :safety,
    steps: [
      step("en", none, "If you hear the alarm, leave the building. Do not use the elevator."),
      step("es", "en", "Si oye la alarma, salga del edificio. No use el ascensor."),
      step("pt", "es", "Se ouvir o alarme, saia do prédio. Não use o elevador."),
      step("fr", "en", "Si l’alarme sonne, quittez le bâtiment. N’utilisez pas l’ascenseur."),
      step("ht", "fr", "Si alam nan sonnen, soti nan bilding nan. Pa pran asansè a."),
      step("ar", "fr", "إذا سمعت الإنذار، غادر المبنى. لا تستخدم المصعد."),
      step("uk", "en", "Якщо почуєте тривогу, вийдіть з будівлі. Не користуйтеся ліфтом."),
    ],
  },
]
