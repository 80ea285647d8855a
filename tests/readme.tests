// Callers copy the README's advice, so it shows programs that have tests of their own.

const readme: [u8] = embed "../README.md"
const call: [u8] = embed "../demo/call.stet"
const order: [u8] = embed "../demo/order.stet"
const signup: [u8] = embed "../demo/signup.stet"
const survey: [u8] = embed "../demo/survey.stet"

fn is_shown(program: [u8]) -> Bool {
  readme.contains(program.replace("import pausable", "import you/pausable"))
}

expect is_shown(call)
expect is_shown(order)
expect is_shown(signup)
expect is_shown(survey)
