// A small crowd simulator, which shows how to call the dispatcher. It fills a stadium and empties
// it, prints how long people waited, and exits with 1 if a rule is broken or anyone is stranded.
//
//   stadium [FLOORS CARS PEOPLE [SEED [SKIPS...]]]
//
// Each SKIPS gives the floors that one car skips, in order of car, as in 4,5 or 1-3,7 or none. Any
// further cars skip none. If SKIPS are given, people name their destinations.

#include "dispatcher.h"
#include <ctype.h>
#include <stdio.h>
#include <stdlib.h>
#include <string.h>

// Times are in microseconds, and loads are in standing places.
#define SECOND INT64_C(1000000)
#define MINUTE (60 * SECOND)
#define STEP (SECOND / 10)
enum { CAPACITY = 20, WHEELCHAIR_SPACE = 5, NONE = -1 };
enum { UP = dispatcher_Direction_up, DOWN = dispatcher_Direction_down };
enum { STANDARD = dispatcher_Need_standard, WHEELCHAIR = dispatcher_Need_wheelchair };
enum { EVERYONE = dispatcher_Audience_everyone, WHEELCHAIRS_ONLY = dispatcher_Audience_wheelchairs_only };

typedef struct Person {
  int from, to, need;
  int64_t appears_at, waited;
  bool has_no_car;  // No car serves both of their floors.
  struct Person *next;
} Person;

// The people who are waiting behind one button.
typedef struct {
  dispatcher_Call call;
  Person *first, *last;
  bool is_lit;
} Queue;

typedef struct {
  int floor, load;
  int direction;    // The way that it last moved or boarded.
  int task;         // The kind of action that it's carrying out, or NONE.
  int64_t free_at;  // When that task, or a person's step through the doors, is over.
  int audience;     // Whom its `board` is for, or NONE.
  bool is_moving, doors_are_shut;
  bool *skips;      // By floor.
  Person *riders;
} Car;

static int floors = 6, car_count = 8, crowd = 1500;
static uint64_t seed = 1;
static bool names_destinations;

static dispatcher_Bank bank;
static int64_t now;
static Car *cars;
static Queue *queues;  // By floor, then destination or else direction, and then need.
static int queues_per_floor;
static int delivered, left_out;

static void require(bool holds, const char *problem) {
  if (holds) return;
  fprintf(stderr, "stadium: at %.1f s, %s\n", (double)now / SECOND, problem);
  exit(1);
}

static void *allocate(int count, size_t size) {
  void *memory = calloc((size_t)count, size);
  require(memory != NULL, "there's no memory left");
  return memory;
}

static int random_below(int limit) {
  seed = seed * 6364136223846793005u + 1442695040888963407u;
  return (int)((seed >> 33) % (uint64_t)limit);
}

static Queue *queues_at(int floor) { return queues + (size_t)floor * queues_per_floor; }

static Queue *queue_for(dispatcher_Call call) {
  int64_t way = call.destination.is_some ? call.destination.value : call.direction;
  return &queues_at(call.floor)[2 * way + call.need];
}

// ---- Talking to the dispatcher ----

static void turn(Car *car, int direction) {
  for (Person *rider = car->riders; rider && direction != car->direction; rider = rider->next) {
    require(car->direction == UP ? rider->to <= car->floor : rider->to >= car->floor,
            "a car reversed with a stop ahead");
  }
  car->direction = direction;
}

static void obey(Car *car, dispatcher_Action action) {
  int64_t time = 2 * SECOND;
  switch (action.kind) {
  case dispatcher_Action_move:
    require(car->doors_are_shut, "a car was told to move with its doors open");
    turn(car, action.move);
    time = car->is_moving ? 2 * SECOND : 3 * SECOND;
    car->is_moving = true;
    break;
  case dispatcher_Action_stop:
    require(!car->skips[car->floor], "a car was told to stop at a floor that it skips");
    break;
  case dispatcher_Action_open:
    car->doors_are_shut = false;
    break;
  case dispatcher_Action_board:
    turn(car, action.board.direction);
    car->audience = action.board.audience;
    return;
  case dispatcher_Action_close:
    car->audience = NONE;
    break;
  }
  car->task = action.kind;
  car->free_at = now + time;
}

static void report(dispatcher_Event event) {
  dispatcher_ReplyOrRefusal result = dispatcher_Bank_report(&bank, now, &event);
  require(result.kind == dispatcher_ReplyOrRefusal_ok, "a report was refused");

  dispatcher_Reply reply = result.ok;
  for (size_t i = 0; i < reply.instructions.size; i++) {
    obey(&cars[reply.instructions.data[i].car], reply.instructions.data[i].action);
  }
  for (size_t i = 0; i < reply.notices.size; i++) {
    dispatcher_Notice notice = reply.notices.data[i];
    bool is_answered = notice.status.kind == dispatcher_Status_answered;
    queue_for(notice.call)->is_lit = !is_answered;
    if (is_answered && notice.call.need == WHEELCHAIR) {
      require(cars[notice.status.answered].load == 0, "a wheelchair's car wasn't empty");
    }
  }
  dispatcher_drop_Reply(&reply);
}

// Reports a car's event, given as the fields of a dispatcher_CarEvent.
#define TELL(which, ...) \
  report((dispatcher_Event){.kind = dispatcher_Event_car, .car = {.car = (which) - cars, .event = {__VA_ARGS__}}})

// ---- Cars and people ----

static void finish_task(Car *car) {
  int task = car->task;
  car->task = NONE;
  switch (task) {
  case dispatcher_Action_move:
    car->floor += car->direction == UP ? 1 : -1;
    TELL(car, .kind = dispatcher_CarEvent_arrived, .arrived = car->floor);
    break;
  case dispatcher_Action_stop:
    car->is_moving = false;
    TELL(car, .kind = dispatcher_CarEvent_stopped);
    break;
  case dispatcher_Action_open:
    TELL(car, .kind = dispatcher_CarEvent_opened);
    break;
  case dispatcher_Action_close:
    car->doors_are_shut = random_below(20) != 0;  // Now and then, a bag is caught in them.
    TELL(car, .kind = car->doors_are_shut ? dispatcher_CarEvent_closed : dispatcher_CarEvent_blocked);
    break;
  }
}

static int places_for(int need) { return need == WHEELCHAIR ? WHEELCHAIR_SPACE : 1; }

static void step_through_doors(Car *car, int places) {
  car->load += places;
  car->free_at = now + SECOND * abs(places);
  TELL(car, .kind = dispatcher_CarEvent_blocked);
  TELL(car, .kind = dispatcher_CarEvent_weighed, .weighed = car->load);
}

static bool let_one_out(Car *car) {
  for (Person **link = &car->riders; *link; link = &(*link)->next) {
    Person *rider = *link;
    if (rider->to != car->floor) continue;
    *link = rider->next;
    delivered++;
    step_through_doors(car, -places_for(rider->need));
    return true;
  }
  return false;
}

// Returns true if the front of the queue is at the car's floor, and may get in.
static bool may_get_in(const Car *car, const Queue *queue) {
  int need = queue->call.need;
  bool is_invited = car->audience == EVERYONE || (car->audience == WHEELCHAIRS_ONLY && need == WHEELCHAIR);
  if (!is_invited || car->floor != queue->call.floor || car->direction != queue->call.direction) return false;
  return !car->skips[queue->first->to] && car->load + places_for(need) <= CAPACITY;
}

// Returns the queue of whoever has waited longest, of those with this need who may get in.
static Queue *next_in_line(const Car *car, int need) {
  Queue *next = NULL;
  for (int at = need; at < queues_per_floor; at += 2) {
    Queue *queue = &queues_at(car->floor)[at];
    if (queue->first && may_get_in(car, queue) && (!next || queue->first < next->first)) next = queue;
  }
  return next;
}

static bool let_one_in(Car *car, int need) {
  Queue *queue = next_in_line(car, need);
  if (!queue) return false;

  Person *person = queue->first;
  queue->first = person->next;
  person->next = car->riders;
  car->riders = person;
  person->waited = now - person->appears_at;
  step_through_doors(car, places_for(need));
  TELL(car, .kind = dispatcher_CarEvent_pressed, .pressed = person->to);
  return true;
}

static void run_car(Car *car) {
  if (car->task != NONE) {
    if (now >= car->free_at) finish_task(car);
  } else if (now < car->free_at) {
    TELL(car, .kind = dispatcher_CarEvent_blocked);  // Someone is still in the doorway.
  } else if (!car->doors_are_shut && !let_one_out(car)) {
    if (!let_one_in(car, STANDARD)) let_one_in(car, WHEELCHAIR);  // The crowd pushes in first.
  }
}

// Nobody changes cars, so someone whom no single car can carry is left out.
static void join_queue(Person *person) {
  person->has_no_car = true;
  for (Car *car = cars; car < cars + car_count; car++) {
    if (!car->skips[person->from] && !car->skips[person->to]) person->has_no_car = false;
  }
  if (person->has_no_car) {
    left_out++;
    return;
  }

  dispatcher_Call call = {.floor = person->from, .direction = person->to > person->from ? UP : DOWN,
                          .need = person->need, .destination = {.is_some = names_destinations, .value = person->to}};
  Queue *queue = queue_for(call);
  queue->call = call;
  if (queue->first) queue->last->next = person;
  else queue->first = person;
  queue->last = person;
}

// People press a button that isn't lit, unless a car that they fit in is open for them. A wheelchair
// user doesn't count on a car that a crowd may fill first.
static void press_button(const Queue *queue) {
  if (!queue->first || queue->is_lit) return;
  for (Car *car = cars; car < cars + car_count; car++) {
    if (!may_get_in(car, queue)) continue;
    if (queue->call.need == STANDARD || !next_in_line(car, STANDARD)) return;
  }
  report((dispatcher_Event){.kind = dispatcher_Event_call, .call = queue->call});
}

// ---- A rush ----

static void print_waits(const char *label, const Person *people, int floor, int need) {
  int64_t count = 0, total = 0, longest = 0;
  for (const Person *person = people; person < people + crowd; person++) {
    if (person->has_no_car) continue;
    if ((floor != NONE && person->from != floor) || (need != NONE && person->need != need)) continue;
    count++;
    total += person->waited;
    if (person->waited > longest) longest = person->waited;
  }
  if (count == 0) return;
  printf("  %-12s %7d %9.0f %12.0f\n", label, (int)count, (double)total / count / SECOND, (double)longest / SECOND);
}

// The crowd turns up evenly over `length`. One in twenty is going between two other floors, and
// one in fifty uses a wheelchair.
static void run_rush(const char *name, bool is_leaving, int64_t length) {
  int64_t start = now;
  Person *people = allocate(crowd, sizeof *people);
  for (int i = 0; i < crowd; i++) {
    int seat = 1 + random_below(floors - 1), gate = 0;
    if (random_below(20) == 0) gate = (seat + 1 + random_below(floors - 1)) % floors;
    people[i] = (Person){.from = is_leaving ? seat : gate, .to = is_leaving ? gate : seat,
                         .need = random_below(50) == 0 ? WHEELCHAIR : STANDARD,
                         .appears_at = start + length / crowd * i};
  }

  delivered = left_out = 0;
  for (int appeared = 0; delivered + left_out < crowd; now += STEP) {
    require(now - start < length + MINUTE * (crowd + floors), "someone is stranded");
    while (appeared < crowd && people[appeared].appears_at <= now) join_queue(&people[appeared++]);
    for (Queue *queue = queues; queue < queues_at(floors); queue++) press_button(queue);
    for (Car *car = cars; car < cars + car_count; car++) run_car(car);
    report((dispatcher_Event){.kind = dispatcher_Event_tick});
  }

  printf("%s: %d people turned up in %d min, and were carried in %.1f min\n", name, crowd,
         (int)(length / MINUTE), (double)(now - start) / MINUTE);
  printf("  %-12s %7s %9s %12s\n", "waiting at", "people", "mean (s)", "longest (s)");
  for (int floor = 0; floor < floors; floor++) {
    char label[32];
    snprintf(label, sizeof label, "floor %d", floor);
    print_waits(label, people, floor, NONE);
  }
  print_waits("wheelchairs", people, NONE, WHEELCHAIR);
  print_waits("everyone", people, NONE, NONE);
  if (left_out > 0) printf("  %-12s %7d\n", "no car", left_out);
  free(people);
}

static int read_count(const char *text, int least) {
  char *end;
  long count = strtol(text, &end, 10);
  if (*text && !*end && least <= count && count <= 10000000) return (int)count;
  fprintf(stderr, "stadium: %s isn't a number from %d to 10000000\n", text, least);
  exit(2);
}

// Marks the floors in a list such as 1-3,7. Returns false if it isn't one.
static bool read_skips(char *text, bool *skips) {
  if (strcmp(text, "none") == 0) return true;
  do {
    if (!isdigit((unsigned char)*text)) return false;
    long first = strtol(text, &text, 10), last = first;
    if (*text == '-' && isdigit((unsigned char)text[1])) last = strtol(text + 1, &text, 10);
    if (first > last || last >= floors) return false;
    for (long floor = first; floor <= last; floor++) skips[floor] = true;
  } while (*text++ == ',');
  return text[-1] == '\0';
}

// Sets up a car at the lowest floor that it serves. The caller frees its skips, and the spec's.
static dispatcher_CarSpec set_up_car(Car *car, char *skips) {
  *car = (Car){.task = NONE, .audience = NONE, .doors_are_shut = true, .skips = allocate(floors, sizeof(bool))};
  if (!read_skips(skips, car->skips)) {
    fprintf(stderr, "stadium: %s isn't a list of floors from 0 to %d, such as 1-3,7 or none\n", skips, floors - 1);
    exit(2);
  }

  dispatcher_IntList skipped = {.data = allocate(floors, sizeof(int64_t))};
  for (int floor = floors - 1; floor >= 0; floor--) {
    if (car->skips[floor]) skipped.data[skipped.size++] = floor;
    else car->floor = floor;
  }
  if ((size_t)floors - skipped.size < 2) {
    fprintf(stderr, "stadium: a car that skips %s serves fewer than two floors\n", skips);
    exit(2);
  }
  return (dispatcher_CarSpec){.capacity = CAPACITY, .start_floor = car->floor,
                              .wheelchair_space = WHEELCHAIR_SPACE, .skips = skipped};
}

static int explain_usage(void) {
  fputs("usage: stadium [FLOORS CARS PEOPLE [SEED [SKIPS...]]], with one SKIPS at most for each car\n", stderr);
  return 2;
}

int main(int argc, char **argv) {
  if (argc == 2 || argc == 3) return explain_usage();
  if (argc > 1) floors = read_count(argv[1], 2), car_count = read_count(argv[2], 1), crowd = read_count(argv[3], 1);
  if (argc > 4) seed = (uint64_t)read_count(argv[4], 0);
  if (argc - 5 > car_count) return explain_usage();
  names_destinations = argc > 5;

  cars = allocate(car_count, sizeof *cars);
  queues_per_floor = 2 * (names_destinations ? floors : 2);
  queues = allocate(floors, queues_per_floor * sizeof *queues);
  dispatcher_CarSpec *specs = allocate(car_count, sizeof *specs);
  for (int i = 0; i < car_count; i++) specs[i] = set_up_car(&cars[i], 5 + i < argc ? argv[5 + i] : "none");

  dispatcher_Settings settings = dispatcher_Settings_standard();
  dispatcher_BankOrBadSetup made = dispatcher_Bank_new(floors, (dispatcher_CarSpecSlice){specs, car_count}, &settings);
  require(made.kind == dispatcher_BankOrBadSetup_ok, "the bank was refused");
  bank = made.ok;

  run_rush("Arrival", false, 30 * MINUTE);
  now += 120 * MINUTE;  // The show.
  run_rush("Exit", true, 15 * MINUTE);

  dispatcher_drop_Bank(&bank);
  for (int i = 0; i < car_count; i++) free(cars[i].skips), free(specs[i].skips.data);
  free(specs);
  free(queues);
  free(cars);
}
