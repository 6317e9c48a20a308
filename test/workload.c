// A stand-in for a server. Each pair of arguments, such as "idle 300", starts that many threads of
// one kind. When they've started it prints the port that it listens on, on the loopback address. It
// ends by itself after a minute.
#define _GNU_SOURCE
#include <netinet/in.h>
#include <poll.h>
#include <pthread.h>
#include <sched.h>
#include <semaphore.h>
#include <stdio.h>
#include <stdlib.h>
#include <string.h>
#include <sys/epoll.h>
#include <sys/prctl.h>
#include <sys/socket.h>
#include <time.h>
#include <unistd.h>

static sem_t named;
static pthread_attr_t attributes;

static void set_name(const char *stem, long number) {
  char name[64];
  snprintf(name, sizeof name, "%s-%ld", stem, number);
  prctl(PR_SET_NAME, name);
}

static void begin(const char *stem, void *number) {
  set_name(stem, (long)number);
  sem_post(&named);
}

// The parent of a vfork is in an uninterruptible wait, as if for a disk. That makes a thread busy
// without a processor, so the result doesn't depend on what else the machine is doing.
static void block_forever(void) {
  for (;;) {
    if (vfork() == 0) {
      prctl(PR_SET_PDEATHSIG, 9);
      sleep(60);
      _exit(0);
    }
  }
}

static void *idle(void *number) {
  begin("idle", number);
  for (;;) pause();
}

static void *disk(void *number) {
  begin("disk", number);
  block_forever();
  return NULL;
}

static void *shard(void *number) {
  begin("shard", number);
  if (number == 0) block_forever();
  for (;;) pause();
}

static void *spin(void *number) {
  begin("spin", number);
  for (;;) sched_getcpu();
}

static void *renamed(void *number) {
  begin("ping", number);
  for (;;) {
    set_name("pong", (long)number);
    set_name("ping", (long)number);
  }
}

// Puts five new letters in its name every 20ms, as a server might a job's tag.
static void *tagged(void *number) {
  unsigned seed = (unsigned long)number * 2654435761u;
  for (int is_first = 1;; is_first = 0) {
    char tag[6] = "", name[64];
    for (int at = 0; at < 5; at++) tag[at] = 'a' + rand_r(&seed) % 26;
    snprintf(name, sizeof name, "worker-%ld:%s", (long)number, tag);
    prctl(PR_SET_NAME, name);
    if (is_first) sem_post(&named);
    usleep(20000);
  }
}

// Runs for a second or two, and then replaces the process.
static void *usurper(void *number) {
  begin("usurper", number);
  for (time_t end = time(NULL) + 2; time(NULL) < end;) continue;
  execlp("sleep", "sleep", "60", (char *)NULL);
  exit(1);
}

static void *job(void *number) {
  set_name("job", (long)number);
  usleep(500);
  return NULL;
}

static void *spawner(void *number) {
  begin("spawner", number);
  for (long next = 0;; next++) {
    pthread_t thread;
    if (pthread_create(&thread, &attributes, job, (void *)next) == 0) pthread_join(thread, NULL);
  }
}

static struct sockaddr_in service;
static int listener;

static int checked(int result) {
  if (result < 0) {
    perror("workload");
    exit(1);
  }
  return result;
}

static int listen_anywhere(struct sockaddr_in *address) {
  *address = (struct sockaddr_in){AF_INET, 0, {htonl(INADDR_LOOPBACK)}};
  int fd = checked(socket(AF_INET, SOCK_STREAM, 0));
  checked(bind(fd, (void *)address, sizeof *address));
  checked(getsockname(fd, (void *)address, &(socklen_t){sizeof *address}));
  checked(listen(fd, 4096));
  return fd;
}

// Returns one end of a new connection to the service. The other stays open, and says nothing.
static int connection(int wants_accepted_end) {
  // Threads take turns, or a handler could accept a sender's connection, and never fall asleep.
  static pthread_mutex_t turn = PTHREAD_MUTEX_INITIALIZER;
  int client = checked(socket(AF_INET, SOCK_STREAM, 0));
  pthread_mutex_lock(&turn);
  checked(connect(client, (void *)&service, sizeof service));
  int accepted = checked(accept(listener, NULL, NULL));
  pthread_mutex_unlock(&turn);
  return wants_accepted_end ? accepted : client;
}

static void *read_forever(const char *stem, void *number, int fd) {
  begin(stem, number);
  for (char byte;;) checked(read(fd, &byte, 1));
}

static void *db(void *number) { return read_forever("db", number, connection(0)); }

static void *handler(void *number) { return read_forever("handler", number, connection(1)); }

static void *sender(void *number) {
  static char block[1 << 20];
  int fd = connection(0);
  begin("sender", number);
  for (;;) send(fd, block, sizeof block, 0);
}

// The first polls one descriptor, and the others two.
static void *poller(void *number) {
  struct pollfd fds[] = {{connection(0), POLLIN}, {connection(0), POLLIN}};
  begin(number == 0 ? "poll-one" : "poll-two", number);
  for (;;) poll(fds, number == 0 ? 1 : 2, 60000);
}

// Each sleeps in a way that isn't a network wait.
static void *bystander(void *number) {
  int pair[2];
  struct sockaddr_in own;
  switch ((long)number % 5) {
  case 0:
    return read_forever("bystander", number, checked(socket(AF_INET, SOCK_DGRAM, 0)));
  case 1:
    checked(socketpair(AF_UNIX, SOCK_STREAM, 0, pair));
    return read_forever("bystander", number, pair[0]);
  case 2:
    checked(pipe(pair));
    return read_forever("bystander", number, pair[0]);
  case 3:
    begin("bystander", number);
    for (int fd = listen_anywhere(&own);;) accept(fd, NULL, NULL);
  default:
    begin("bystander", number);
    for (int fd = checked(epoll_create1(0));;) epoll_wait(fd, &(struct epoll_event){0}, 1, -1);
  }
}

// Only a process that may trace any other can see this one's calls.
static void *secretive(void *number) {
  prctl(PR_SET_DUMPABLE, 0);
  return read_forever("secretive", number, connection(0));
}

static const struct { const char *name; void *(*run)(void *); } kinds[] = {
  {"idle", idle}, {"disk", disk}, {"shard", shard},
  {"spin", spin}, {"renamed", renamed}, {"spawner", spawner}, {"usurper", usurper},
  {"db", db}, {"handler", handler}, {"sender", sender}, {"poller", poller},
  {"bystander", bystander}, {"secretive", secretive}, {"tagged", tagged},
};

int main(int argc, char **argv) {
  int total = 0;
  for (int at = 2; at < argc; at += 2) total += atoi(argv[at]);
  sem_init(&named, 0, 0);
  pthread_attr_init(&attributes);
  pthread_attr_setstacksize(&attributes, 256 << 10);
  alarm(60);
  prctl(PR_SET_PTRACER, PR_SET_PTRACER_ANY);  // Or Yama may hide its calls from the checkup.
  listener = listen_anywhere(&service);

  for (int at = 2; at < argc; at += 2) {
    for (size_t kind = 0; kind < sizeof kinds / sizeof *kinds; kind++) {
      if (strcmp(kinds[kind].name, argv[at - 1]) != 0) continue;
      for (long number = 0; number < atoi(argv[at]); number++) {
        pthread_t thread;
        if (pthread_create(&thread, &attributes, kinds[kind].run, (void *)number) != 0) return 1;
      }
    }
  }

  while (total-- > 0) sem_wait(&named);
  printf("%d\n", ntohs(service.sin_port));
  fflush(stdout);
  for (;;) pause();
}
