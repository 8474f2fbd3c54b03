// A game that's showing this notice, without the play that would lead to it.
pub fn app_with_notice(notice: Notice) -> App {
  var app = App.new(1)
  app.announce(notice)
  app
}
