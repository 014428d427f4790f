// Has the built program, $PROGRAM, save a few of the longest years, and solves every sheet of them.
// Every fifth year has --letters. To try more than the gate does, pass a number of years.
import cores
import exec
import io
import ./solver

const usual_years = 5
const weeks = 53

fn main() -> u8 {
  years = Env.args().first()?.to_int() else usual_years
  faults = cores.map(List.filled_by(years, i => i + 1), seed => faults_in_year(seed)).join([])
  for fault in faults { Console.print(fault) }
  Console.print("{faults.size} of {years * weeks} sheets have a fault")
  if faults.is_empty() { 0 } else { 1 }
}

fn faults_in_year(seed: Int) -> List<Text> {
  program = Env.get("PROGRAM") else panic("PROGRAM has to name the built program")
  has_tags = seed % 5 == 0
  io.with_temp_folder(folder => {
    command: exec.Command = if has_tags {
      "{program} year {exec.any_argument(folder)} --seed {seed} --weeks {weeks} --letters"
    } else {
      "{program} year {exec.any_argument(folder)} --seed {seed} --weeks {weeks}"
    }

    plan = exec.output(command, timeout: 8m).lines()
    var faults = List<Text>()
    for week in 1..=weeks {
      line = plan[week - 1]
      level = line.cut_text("level ").1?.cut(',').0.to_int() else panic("a week has no level")
      week_seed = line.cut_text("seed ").1?.to_u64() else panic("a week has no seed")
      sheet = io.read_text("{folder}/sheet-{week.zero_pad(2)}.svg")
      key = io.read_text("{folder}/key-{week.zero_pad(2)}.svg")
      solver.check_pages(sheet, key, week_seed, level, has_tags) catch fault {
        faults.push("{line}: {fault.what}")
      }
    }

    faults
  })
}
