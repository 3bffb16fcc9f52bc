// A game at the briefing for a party of the test's own. Only a test can make one, since App's claim
// holds the program to the cases that its seed deals.
pub fn hosting(party: Party) -> App { App { ..App(0), round: Round(party) } }
