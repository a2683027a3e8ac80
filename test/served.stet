// What the scripts need to start the built server and call it.
//
// Each runs in an empty folder, with the program's path in PROGRAM and its address in URL.
import exec
import json { Json }
import settings
import time { Date }
import web

pub data Lot is Json { units: Int, expires: Date }
pub data CargoLine is Json { sku: Text, units: Int }
pub data Good is Json { sku: Text, units: Int }
pub data Deal is Json { title: Text, price: Int, goods: List<Good>, extra_demand: Int }
pub data Draft is Json { deal: Deal, substitute: Deal }

pub fn start(store_zone: Str) -> exec.Child {
  program = settings.program("PROGRAM") else panic("PROGRAM isn't set")
  options = exec.Start {
    output: :pipe,
    env: [
      exec.Variable { name: "MANAGER_NAME", value: "mary" },
      exec.Variable { name: "MANAGER_PASSWORD", value: "a long password" },
      exec.Variable { name: "TZ", value: store_zone },
    ],
    overrides: exec.any_environment(),
  }

  :started(server) = exec.start(program, options) else panic("the server didn't start")
  if Exec.stream(server, :output)?.next() is none { panic("the server didn't start") }
  server
}

// A time zone in which `today` will end after `wait`.
pub fn zone_with_midnight_in(wait: Duration, today: Date) -> Text {
  ahead = (later(today, 1).start_of_day() - Clock.now() - wait).seconds()
  (sign, seconds) = (if ahead < 0 { "+" } else { "-" }, ahead.abs())
  "AAA{sign}{seconds / 3_600}:{(seconds / 60 % 60).zero_pad(2)}:{(seconds % 60).zero_pad(2)}"
}

pub fn call(api: web.Client, method: Literal, path: Url, body: Str = "") -> json.Doc {
  request = web.Request { method, body: if body == "" { :empty } else { :json(body) } }
  json.parse(api.request(path, request).body)
}

pub fn timed(api: web.Client, method: Literal, path: Url, body: Str = "") -> json.Doc {
  began = Clock.monotonic()
  reply = call(api, method, path, body)
  Console.print("{(Clock.monotonic() - began).ms()} ms: {method} {Str(path)}")
  reply
}

pub fn later(date: Date, days: Int) -> Date { date.plus_days(days) else panic("that's a date") }

pub fn log_in() -> web.Client {
  url = settings.url("URL") else panic("URL isn't set")
  var api = web.Client { site: web.site(url), timeout: 2m }
  login = call(api, "POST", "/login", `{"name":"mary","password":"a long password"}`)
  api.auth = web.bearer_from_secret(login.at("token").text(), url)
  api
}
