// Tests what only a C host shows: threads, the lifetimes of buffers, and input at its real size.
#include "gate.h"

#include <assert.h>
#include <pthread.h>
#include <stdio.h>
#include <string.h>

enum { LIMIT = 1 << 20, THREADS = 4 };

static const char table[] =
    "type pictures \"a picture\" .gif\n"
    "  signature 70 at 0 \"GIF\"\n"
    "type programs \"a program\" .exe\n"
    "  signature 90 at 0 \"GIFMZ\" and at le32(60) \"PE\"\n"
    "  signature 50 at 0 \"GIFPK\" and at 0 within 1000000 \"MANIFEST\"\n";

static gate_Policy policy;

static gate_Bytes text(const char *s) { return (gate_Bytes){(const uint8_t *)s, strlen(s)}; }

static gate_Download start(void) {
  gate_Download download;
  gate_Download_new(&policy, text("cat.gif"), &download);
  return download;
}

// Expects a call to have released the file's next bytes, and returns how many are now out.
static size_t receive(gate_U8ListOrRejection released, const uint8_t *file, size_t written) {
  assert(released.kind == gate_U8ListOrRejection_ok);
  size_t size = released.ok.size;
  assert(size == 0 || memcmp(released.ok.data, file + written, size) == 0);
  gate_drop_U8List(&released.ok);
  return written + size;
}

// Pushes a file through one reused buffer, as a manager does, and returns the decision.
static gate_Status decide(const uint8_t *file, size_t size, size_t chunk_size) {
  gate_Download download = start();
  uint8_t buffer[4096];
  size_t written = 0;
  for (size_t at = 0; at < size && gate_Download_status(&download) != gate_Status_refused;) {
    size_t count = size - at < chunk_size ? size - at : chunk_size;
    memcpy(buffer, file + at, count);
    written = receive(gate_Download_push(&download, (gate_Bytes){buffer, count}), file, written);
    at += count;
    assert(gate_Download_status(&download) != gate_Status_checking || at <= LIMIT);
  }

  written = receive(gate_Download_finish(&download), file, written);
  gate_Status status = gate_Download_status(&download);
  assert(written == (status == gate_Status_passing ? size : 0));
  gate_drop_Download(&download);
  return status;
}

static void store_le32(uint8_t *at, uint32_t number) {
  for (int i = 0; i < 4; i++) at[i] = (uint8_t)(number >> 8 * i);
}

static void test_far_offsets(size_t chunk_size) {
  static uint8_t file[2 * LIMIT];
  memset(file, 0, sizeof file);
  memcpy(file, "GIFMZ", 5);

  store_le32(file + 60, LIMIT - 2);
  assert(decide(file, sizeof file, chunk_size) == gate_Status_passing);
  memcpy(file + LIMIT - 2, "PE", 2);
  assert(decide(file, sizeof file, chunk_size) == gate_Status_refused);

  store_le32(file + 60, UINT32_MAX);
  assert(decide(file, LIMIT, chunk_size) == gate_Status_passing);
  assert(decide(file, LIMIT + 1, chunk_size) == gate_Status_refused);
}

// With chunks of one byte, this would take hours if each push repeated the search.
static void test_long_search(size_t chunk_size) {
  static uint8_t file[2 * LIMIT];
  memset(file, 'M', sizeof file);
  memcpy(file, "GIFPK", 5);

  assert(decide(file, sizeof file, chunk_size) == gate_Status_passing);
  memcpy(file + 1000000, "MANIFEST", 8);
  assert(decide(file, sizeof file, chunk_size) == gate_Status_refused);
}

static void test_pausing(void) {
  const uint8_t *file = (const uint8_t *)"unknown type";
  gate_Download download = start();
  assert(receive(gate_Download_push(&download, (gate_Bytes){NULL, 0}), file, 0) == 0);
  assert(receive(gate_Download_push(&download, text("unknown")), file, 0) == 0);

  gate_U8ListOrRejection early = gate_Download_push(&download, text(" type"));
  assert(early.kind == gate_U8ListOrRejection_failed && early.failed == gate_Rejection_is_paused);

  assert(receive(gate_Download_approve(&download), file, 0) == 7);
  assert(receive(gate_Download_push(&download, text(" type")), file, 7) == 12);
  gate_drop_Download(&download);
}

static void test_renaming(void) {
  const uint8_t *file = (const uint8_t *)"GIF89a and so on";
  gate_Download download = start();
  assert(gate_Download_rename(&download, text("cat.exe")).kind == gate_NothingOrRejection_ok);
  assert(gate_Download_rename(&download, (gate_Bytes){NULL, 0}).kind == gate_NothingOrRejection_ok);
  assert(receive(gate_Download_push(&download, text("GIF89a")), file, 0) == 6);

  gate_NothingOrRejection late = gate_Download_rename(&download, text("cat.exe"));
  assert(late.kind == gate_NothingOrRejection_failed && late.failed == gate_Rejection_name_is_blocked);
  assert(receive(gate_Download_push(&download, text(" and so on")), file, 6) == 16);
  gate_drop_Download(&download);
}

// This would take hours if a rename copied or searched what's held, or made the next push do so.
static void test_a_rename_after_every_byte(void) {
  static uint8_t file[LIMIT];
  memset(file, 'M', sizeof file);
  memcpy(file, "GIFPK", 5);

  gate_Download download = start();
  size_t written = 0;
  for (size_t at = 0; at < sizeof file; at++) {
    written = receive(gate_Download_push(&download, (gate_Bytes){file + at, 1}), file, written);
    assert(gate_Download_rename(&download, text(at % 2 ? "a" : "a.gif")).kind == gate_NothingOrRejection_ok);
  }

  assert(written == sizeof file);
  gate_drop_Download(&download);
}

// Expects this file to wait for approval under these rules, with an explanation that ends so.
static void expect_question(gate_Bytes table_text, gate_RuleSlice rules, const char *file, const char *ending) {
  gate_PolicyOrBadPolicy made = gate_Policy_new(table_text, rules, LIMIT);
  assert(made.kind == gate_PolicyOrBadPolicy_ok);
  gate_Download download;
  gate_Download_new(&made.ok, text("a"), &download);
  assert(receive(gate_Download_push(&download, text(file)), (const uint8_t *)file, 0) == 0);
  assert(receive(gate_Download_finish(&download), (const uint8_t *)file, 0) == 0);
  assert(gate_Download_status(&download) == gate_Status_paused);

  gate_Str words = gate_Download_explanation(&download);
  size_t size = strlen(ending);
  assert(words.size >= size && memcmp(words.data + words.size - size, ending, size) == 0);
  gate_drop_Download(&download);
  gate_drop_Policy(&made.ok);
}

static void test_a_rule_with_no_action(void) {
  static uint8_t signatures[1 << 16];
  FILE *file = fopen("signatures.txt", "rb");
  assert(file);
  gate_Bytes table_text = {signatures, fread(signatures, 1, sizeof signatures, file)};
  assert(feof(file));
  fclose(file);

  gate_Rule rule = {0};
  rule.category = (gate_U8List){(uint8_t *)"programs", 8, 0};
  expect_question(table_text, (gate_RuleSlice){&rule, 1}, "\177ELF", "Approval is needed for programs.");
}

static void *download_many(void *unused) {
  uint8_t file[200] = "GIFMZ";
  store_le32(file + 60, 100);
  for (size_t i = 0; i < 2000; i++) {
    memcpy(file + 100, i % 2 ? "PE" : "..", 2);
    assert(decide(file, sizeof file, 1 + i % 199) == (i % 2 ? gate_Status_refused : gate_Status_passing));
  }

  return unused;
}

static void test_threads_that_share_a_policy(void) {
  pthread_t threads[THREADS];
  for (int i = 0; i < THREADS; i++) assert(pthread_create(&threads[i], NULL, download_many, NULL) == 0);
  for (int i = 0; i < THREADS; i++) assert(pthread_join(threads[i], NULL) == 0);
}

int main(void) {
  const gate_Rule rules[] = {
      {.category = {(uint8_t *)"pictures", 8, 0}, .action = gate_Action_allow},
      {.category = {(uint8_t *)"programs", 8, 0}, .action = gate_Action_block},
  };
  gate_PolicyOrBadPolicy made = gate_Policy_new(text(table), (gate_RuleSlice){rules, 2}, LIMIT);
  assert(made.kind == gate_PolicyOrBadPolicy_ok);
  policy = made.ok;

  const size_t chunk_sizes[] = {1, 1500, 4096};
  for (int i = 0; i < 3; i++) {
    test_far_offsets(chunk_sizes[i]);
    test_long_search(chunk_sizes[i]);
  }

  test_pausing();
  test_renaming();
  test_a_rename_after_every_byte();
  test_a_rule_with_no_action();
  test_threads_that_share_a_policy();
  gate_drop_Policy(&policy);
  puts("The C tests passed.");
}
