#!/bin/sh
# Plants calls that play a turn on a copy of the store, each in a copy of the project, and fails
# unless every one is caught. Run it from the project's top.
#
# On a 4 by 4 lake, Ann has a crystal at A1 and cuts off the right column. Halving that column on a
# copy would show Bo all that the 3 by 4 plate carries.
set -eu
trial=$(mktemp -d)
trap 'rm -rf "$trial"' EXIT

# Takes the file to plant in, the line that plays the turn, and the words that should report it.
plant() {
  rm -rf "$trial/project"
  mkdir "$trial/project"
  git ls-files -z | xargs -0 cp --parents -t "$trial/project"
  (
    cd "$trial/project"
    for needed in 'import ../share/game { Crystal }' 'import ../share/plate { Cut, Plate }' \
      'import ./turns' 'import ./turn_clock'; do
      [ "$needed" = "import ./$1" ] || sed -i "0,/^import /s|^import |$needed\nimport |" "src/$1.stet"
    done
    cat >> "src/$1.stet" <<END

export mutation peek(edit db: State, edit tx: Tx, id: Text) -> List<Crystal> {
  _ = access.joined_lake(db, tx.user_id, id)
  var other = copy db
  $2
  other.lakes.get(id)?.game?.exposed() else []
}
END
    if stet test --fix --only "serves only the calls" src/turns.tests > log 2>&1 || ! grep -q "$3" log; then
      cat log
      echo "A peek in $1.stet wasn't caught by: $3"
      exit 1
    fi
    echo "$1.stet: caught by: $3"
  )
}

halving='Cut { plate: Plate { left: 3, top: 0, right: 4, bottom: 4 }, direction: :across, line: 2 }'
plant lobby "turns.cut(edit other, edit tx, id, 1, $halving)" 'breaks a `claim never uses cut`'
plant turns "cut(edit other, edit tx, id, 1, $halving)" 'failed: "turns.stet serves only'

overdue='_ = other.lakes.update(id, lake => { lake.turn_began -= 24h })
  '
clock_claim='breaks a `claim never uses cut_when_due`'
plant lobby "${overdue}turn_clock.cut_when_due(edit other, edit tx, id)" "$clock_claim"
plant turns "${overdue}turn_clock.cut_when_due(edit other, edit tx, id)" "$clock_claim"
plant turn_clock "${overdue}cut_when_due(edit other, edit tx, id)" "$clock_claim"
