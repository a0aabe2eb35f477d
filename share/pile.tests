import ./guide { Misunderstanding }

type Name = Int where 0 <= it <= 2
type Leader = a | b | both

// What came first on a paper, and what a and b were called just then.
data Graded { leader: Leader, names: (Name, Name) }

test "each paper is counted for what came first on it, whatever that was called" (
  papers: List<Graded>,
) {
  var pile = Pile {}
  for paper in papers {
    called = Map.of([("a", paper.names.0), ("b", paper.names.1)], ((id, name)) => {
      (Text(id), Misunderstanding { name: "{name}", method: "", advice: "" })
    })

    ids: List<Text> = if paper.leader is :both { ["b", "a"] } else { [paper.leader.name] }
    findings = [Finding { explained: [0], misunderstanding_ids: ids }]
    pile.finish_paper(Guide { questions: [], misunderstandings: called }, findings)
  }

  counts = Leader.all.map(leader => papers.count(paper => paper.leader == leader))
  expect pile.tally.values().sorted() == counts.filter(count => count > 0).sorted()
  expect pile.finished == papers.size
}
