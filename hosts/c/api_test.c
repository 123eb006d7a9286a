// Checks that events, replies and refusals cross between C and the library intact.

#include "dispatcher.h"
#include <stdio.h>
#include <stdlib.h>

#define CHECK(condition) check(condition, #condition, __LINE__)

static const int64_t second = 1000000;

static void check(bool holds, const char *text, int line) {
  if (holds) return;
  fprintf(stderr, "api_test.c:%d: failed: %s\n", line, text);
  exit(1);
}

static dispatcher_BankOrBadSetup make_bank(int64_t floors) {
  dispatcher_CarSpec cars[] = {{.capacity = 1000, .start_floor = 0},
                               {.capacity = 1000, .start_floor = 3, .wheelchair_space = 450}};
  dispatcher_Settings settings = dispatcher_Settings_standard();
  return dispatcher_Bank_new(floors, (dispatcher_CarSpecSlice){cars, 2}, &settings);
}

static dispatcher_Event about_car(int64_t car, dispatcher_CarEvent event) {
  return (dispatcher_Event){.kind = dispatcher_Event_car, .car = {.car = car, .event = event}};
}

static dispatcher_Reply report(dispatcher_Bank *bank, int64_t now, dispatcher_Event event) {
  dispatcher_ReplyOrRefusal reply = dispatcher_Bank_report(bank, now, &event);
  CHECK(reply.kind == dispatcher_ReplyOrRefusal_ok);
  return reply.ok;
}

// Reports an event that should lead to just one instruction, for car 1, and returns its action.
static dispatcher_Action only_action(dispatcher_Bank *bank, int64_t now, dispatcher_CarEvent event) {
  dispatcher_Reply reply = report(bank, now, about_car(1, event));
  CHECK(reply.instructions.size == 1 && reply.instructions.data[0].car == 1);
  dispatcher_Action action = reply.instructions.data[0].action;
  dispatcher_drop_Reply(&reply);
  return action;
}

static void test_a_ride(void) {
  dispatcher_Bank bank = make_bank(4).ok;
  dispatcher_CarEvent pressed = {.kind = dispatcher_CarEvent_pressed, .pressed = 2};
  dispatcher_CarEvent arrived = {.kind = dispatcher_CarEvent_arrived, .arrived = 2};
  dispatcher_CarEvent stopped = {.kind = dispatcher_CarEvent_stopped};

  dispatcher_Action first = only_action(&bank, 0, pressed);
  CHECK(first.kind == dispatcher_Action_move && first.move == dispatcher_Direction_down);
  CHECK(only_action(&bank, 2 * second, arrived).kind == dispatcher_Action_stop);
  CHECK(only_action(&bank, 3 * second, stopped).kind == dispatcher_Action_open);
  dispatcher_drop_Bank(&bank);
}

static void test_a_call(void) {
  dispatcher_Bank bank = make_bank(4).ok;
  dispatcher_Call call = {.floor = 3, .direction = dispatcher_Direction_down};
  dispatcher_Reply reply = report(&bank, 0, (dispatcher_Event){.kind = dispatcher_Event_call, .call = call});
  CHECK(reply.notices.size == 1);

  dispatcher_Notice notice = reply.notices.data[0];
  CHECK(notice.call.floor == 3 && notice.call.direction == dispatcher_Direction_down);
  CHECK(notice.status.kind == dispatcher_Status_assigned && notice.status.assigned == 1);
  dispatcher_drop_Reply(&reply);
  dispatcher_drop_Bank(&bank);
}

static void test_a_wheelchair(void) {
  dispatcher_Bank bank = make_bank(4).ok;
  dispatcher_Need needs[] = {dispatcher_Need_standard, dispatcher_Need_wheelchair};
  for (int i = 0; i < 2; i++) {
    dispatcher_Call call = {.floor = 3, .direction = dispatcher_Direction_down, .need = needs[i]};
    dispatcher_Reply reply = report(&bank, 0, (dispatcher_Event){.kind = dispatcher_Event_call, .call = call});
    dispatcher_drop_Reply(&reply);
  }

  dispatcher_CarEvent opened = {.kind = dispatcher_CarEvent_opened};
  dispatcher_Action first = only_action(&bank, 2 * second, opened);
  CHECK(first.kind == dispatcher_Action_board && first.board.direction == dispatcher_Direction_down);
  CHECK(first.board.audience == dispatcher_Audience_wheelchairs_only);

  dispatcher_CarEvent weighed = {.kind = dispatcher_CarEvent_weighed, .weighed = 300};
  dispatcher_Action next = only_action(&bank, 7 * second, weighed);
  CHECK(next.kind == dispatcher_Action_board && next.board.audience == dispatcher_Audience_everyone);
  dispatcher_drop_Bank(&bank);
}

static void test_an_empty_load(void) {
  dispatcher_Settings settings = dispatcher_Settings_standard();
  dispatcher_CarSpec car = {.capacity = 1600, .wheelchair_space = 450, .empty_load = 1150};
  dispatcher_BankOrBadSetup bank = dispatcher_Bank_new(6, (dispatcher_CarSpecSlice){&car, 1}, &settings);
  CHECK(bank.kind == dispatcher_BankOrBadSetup_ok);
  dispatcher_drop_Bank(&bank.ok);

  car.empty_load++;
  bank = dispatcher_Bank_new(6, (dispatcher_CarSpecSlice){&car, 1}, &settings);
  CHECK(bank.kind == dispatcher_BankOrBadSetup_failed && bank.failed == dispatcher_BadSetup_bad_car);
}

static void test_an_express(void) {
  int64_t skips[] = {3, 1, 3};
  dispatcher_Settings settings = dispatcher_Settings_standard();
  dispatcher_CarSpec car = {.capacity = 1600, .skips = {.data = skips, .size = 3}};
  dispatcher_BankOrBadSetup bank = dispatcher_Bank_new(6, (dispatcher_CarSpecSlice){&car, 1}, &settings);
  CHECK(bank.kind == dispatcher_BankOrBadSetup_ok);
  skips[1] = 2;  // The bank has its own copy.

  for (int64_t to = 1; to <= 2; to++) {
    dispatcher_Call call = {.floor = 0, .direction = dispatcher_Direction_up, .destination = {.is_some = true, .value = to}};
    dispatcher_Reply reply = report(&bank.ok, 0, (dispatcher_Event){.kind = dispatcher_Event_call, .call = call});
    CHECK(reply.notices.size == 1);

    dispatcher_Notice notice = reply.notices.data[0];
    CHECK(notice.call.destination.is_some && notice.call.destination.value == to);
    CHECK(notice.status.kind == (to == 1 ? dispatcher_Status_unservable : dispatcher_Status_assigned));
    dispatcher_drop_Reply(&reply);
  }

  dispatcher_Event press = about_car(0, (dispatcher_CarEvent){.kind = dispatcher_CarEvent_pressed, .pressed = 1});
  dispatcher_ReplyOrRefusal reply = dispatcher_Bank_report(&bank.ok, 0, &press);
  CHECK(reply.kind == dispatcher_ReplyOrRefusal_failed && reply.failed == dispatcher_Refusal_floor_not_served);
  dispatcher_drop_Bank(&bank.ok);
}

// A bad number is refused, and doesn't end the simulator's process.
static void test_refusals(void) {
  dispatcher_BankOrBadSetup bad = make_bank(3);
  CHECK(bad.kind == dispatcher_BankOrBadSetup_failed && bad.failed == dispatcher_BadSetup_bad_car);

  dispatcher_Bank bank = make_bank(4).ok;
  dispatcher_CarEvent too_high = {.kind = dispatcher_CarEvent_pressed, .pressed = INT64_MAX};
  dispatcher_Event events[] = {about_car(INT64_MIN, too_high), about_car(0, too_high)};
  dispatcher_Refusal refusals[] = {dispatcher_Refusal_no_such_car, dispatcher_Refusal_no_such_floor};
  for (int i = 0; i < 2; i++) {
    dispatcher_ReplyOrRefusal reply = dispatcher_Bank_report(&bank, 0, &events[i]);
    CHECK(reply.kind == dispatcher_ReplyOrRefusal_failed && reply.failed == refusals[i]);
  }

  dispatcher_drop_Bank(&bank);
}

int main(void) {
  test_a_ride();
  test_a_call();
  test_a_wheelchair();
  test_an_empty_load();
  test_an_express();
  test_refusals();
  puts("api_test: passed");
}
