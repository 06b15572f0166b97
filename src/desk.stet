// A translator's own list of what needs doing, among the phrases that are posted.
import server/backend { User }
import ../share/status { Status }
import ./access { Teammate }
import ./changes { Change }
import ./doubts { ShownDoubt }
import ./language { Language }
import ./shown { ShownVersion }
import ./starting_source
import ./state { Phrase, State, Topic }

// `preview` is their own version, or until there is one, a version that they can probably read.
pub data Job {
  id: Text,
  title: Text,
  topic: Topic,
  language: Language,
  status: Status,
  preview: ShownVersion,
  changes: List<Change>,
  doubts: List<ShownDoubt>,
}

pub data Desk { language_names: List<Text> = [], jobs: List<Job> = [] }

export query mine(user: User, db: State) -> Desk {
  claim if succeeds {
    every job in result.jobs { job.is_true(db) }
  }

  // Each posted phrase is on the desk, in each of its owner's languages.
  claim every code: Text {
    if succeeds and db.is_valid() and db.assignments.row((user.id, code)) is not none {
      has_every_phrase(db, result.jobs, code)
    }
  }

  claim if has_no_language(db, user.id) { succeeds and result == Desk {} }

  var desk = Desk {}
  codes = access.languages_of(db, user.id)
  for done, code in codes {
    invariant done > 0 or desk == Desk {}
    invariant every earlier in codes[..done] {
      if db.is_valid() { has_every_phrase(db, desk.jobs, earlier) }
    }

    language = access.language(db, code)
    desk.language_names.push(language.name)
    desk.jobs.append(jobs_in(db, access.teammate(db, user), user, language))
  }

  desk
}

spec fn has_no_language(db: State, user_id: Str) -> Bool {
  every code: Text { db.assignments.row((user_id, code)) is none }
}

spec fn Job.is_true(self, db: State) -> Bool {
  @status == db.true_status(@id, @language.code)
    and changes.starts_with_own_source(@changes, db, @id, @language.code)
}

spec fn has_every_phrase(db: State, jobs: [Job], code: Str) -> Bool {
  every id: Text {
    if db.phrases.row(id)?.is_posted == true {
      any job in jobs { job.id == id and job.language.code == code }
    }
  }
}

// How many of their versions they can now bring up to date.
export query review_count(user: User, db: State) -> Int {
  claim if has_no_language(db, user.id) { succeeds and result == 0 }

  codes = access.languages_of(db, user.id)
  access.posted_phrases(db).sum(((id, _)) => {
    chain = db.chain(id)
    codes.count(code => chain.status(code).is_translators_turn())
  })
}

fn jobs_in(db: State, teammate: Teammate, user: User, language: Language) -> List<Job> {
  claim if succeeds {
    every job in result { job.is_true(db) }
  }

  claim if succeeds { has_every_phrase(db, result, language.code) }

  last_source = starting_source.last_source(db, teammate, user.id, language.code)
  access.posted_phrases(db)
    .map(((id, phrase)) => job_for(db, teammate, user, id, phrase, language, last_source))
}

fn job_for(
  db: State,
  teammate: Teammate,
  user: User,
  id: Text,
  phrase: Phrase,
  language: Language,
  last_source: Text?,
) -> Job {
  claim if succeeds {
    result.id == id and result.language == language and result.is_true(db)
  }

  code = language.code
  chain = db.chain(id)
  status = chain.status(code)
  Job {
    id,
    title: phrase.title,
    topic: phrase.topic,
    language,
    status,
    preview: shown.version(db, chain, code)
      else shown.version(db, chain, starting_source.choose(chain, phrase, last_source))
      else panic("a phrase is added with its original"),
    changes: changes.above(db, teammate, id, chain, code),
    doubts: if status == :in_doubt { doubts.of_version(user, db, id, code) } else { [] },
  }
}
