pub fn tasks_on(rota: Rota) -> List<Size> {
  rota.places.unordered().map(place => place.task).sorted()
}
